import random
import ./callouts_file { read_callouts }
import ./messages { already_billed, placeholder, same_tow, with_line }
import ./rates_file { read_club }
import ./samples { csv_of, rates_text }
import ./spellings { respell_plate }

// Basic and Twin cover the same miles, but are different plans.
const rates_with_twin = "{rates_text}plan Twin = 5\n"

// A good row, without its id.
const tow_cells = "Ann Lee,Basic,ABC 123,flat tire,2027-01-02T14:00:00Z,3"

fn file_of_rows(name: Str, rows: [Text]) -> File {
  File { name, contents: read_callouts(csv_of(rows), read_club(rates_with_twin)) }
}

// Its rows differ only in id.
fn file_of_same_tow(name: Str, ids: Str) -> File {
  file_of_rows(name, ids.words().map(id => "{id},{tow_cells}"))
}

// Each id has a member of its own.
fn file_of_different_tows(name: Str, ids: Str) -> File {
  file_of_rows(name, ids.words().map(id => "{id},{id} {tow_cells}"))
}

fn file_of_one_plate(name: Str, id: Str, plate: Str) -> File {
  file_of_rows(name, ["{id},{tow_cells.replace("ABC 123", plate)}"])
}

fn ids(callouts: [Callout]) -> Text { callouts.map(callout => callout.id).join(" ") }

fn outcome(callouts: File, billed_files: [File]) -> List<Text> {
  tows = merge(callouts, billed_files) catch e {
    return e.refusals.flat_map(bad => {
      bad.problems.map(problem => "{bad.file}:{with_line(problem)}")
    })
  }

  ["billed: {ids(tows.billed)}", "new: {ids(tows.new)}", "copies: {ids(tows.copies)}"]
}

test "with no billed files, every callout is new" {
  expect outcome(file_of_different_tows("today", "a b"), []) == ["billed: ", "new: a b", "copies: "]
}

test "copies are one tow, and only those in the callouts file are counted" {
  billed_files = [file_of_different_tows("sat", "a b"), file_of_different_tows("sun", "b a c")]
  expect outcome(file_of_different_tows("today", "d b e"), billed_files)
    == ["billed: a b c", "new: d e", "copies: b"]
}

test "a copy may write its plan, vehicle, fault, time and miles in another way" {
  row = " C1 , Ann Lee ,BASIC,abc-123,Flat-tire.,2027-01-02T09:00:00.0000009-05:00,3.00"
  expect outcome(file_of_rows("today", [row]), [file_of_same_tow("sat", "C1")])
    == ["billed: C1", "new: ", "copies: C1"]
}

test "an id in another case is another id" {
  expect outcome(file_of_different_tows("today", "c1"), [file_of_different_tows("sat", "C1")])
    == ["billed: C1", "new: c1", "copies: "]
}

test "a row with a billed id is a bad record if anything else differs, in either kind of file" {
  (was, now) = each(
    ("C1", "C\u{200b}1"),
    ("C1", "Ｃ1"),
    ("Ann Lee", "ann lee"),
    ("Ann Lee", "Ann  Lee"),
    ("Ann Lee", "Ann.Lee"),
    ("Basic", "Twin"),
    ("123", "124"),
    ("tire", "tires"),
    (":00Z", ":00.000001Z"),
    ("Z,3", "Z,3.01"),
  )
  row = "C1,{tow_cells}".replace(was, now)
  changed = file_of_rows("changed", [row])
  sat = file_of_same_tow("sat", "C0 C1")
  problems = [already_billed("changed:2", row.cut(',').0, "sat:3")]
  expect outcome(changed, [sat]) == problems
  expect outcome(file_of_same_tow("today", ""), [sat, changed]) == problems
}

test "a file still can't have an id twice, even as copies" {
  (once, twice) = (file_of_same_tow("once", "a"), file_of_same_tow("twice", "a a"))
  problems: List<Text> = [`twice:3: id "a" is already used on line 2`]
  expect outcome(twice, [once]) == problems and outcome(once, [twice]) == problems
}

test "every file's problems are listed by line, and a bad record hides no conflict" {
  longer = "{tow_cells}0"
  today = file_of_rows("today", ["a,{longer}", "x", "b,{longer}"])
  sat = file_of_rows("sat", ["y", "a,{tow_cells}"])
  sun = file_of_rows("sun", ["a,{longer}", "b,{tow_cells}", "z"])
  expect outcome(today, [file_of_same_tow("fri", "c"), sat, sun]) == [
    already_billed("today:2", "a", "sat:3"),
    "today:3: expected 7 cells, but found 1",
    already_billed("today:4", "b", "sun:3"),
    "sat:2: expected 7 cells, but found 1",
    already_billed("sun:2", "a", "sat:3"),
    "sun:4: expected 7 cells, but found 1",
  ]
}

test "each renumbered row names the tow's first row, and a billed one comes before any new one" {
  expect outcome(file_of_same_tow("today", "c b a"), [])
    == [same_tow("today:3", "b", "c", "today:2"), same_tow("today:4", "a", "c", "today:2")]
  expect outcome(file_of_same_tow("today", "c1 C1"), [
    file_of_same_tow("sat", "C2 C1"),
    file_of_same_tow("sun", "C0"),
  ]) == [same_tow("today:2", "c1", "C2", "sat:2")]
}

test "a row with a new id is a new tow if anything else differs, however little" {
  (was, now) = each(
    ("Ann Lee", "ann lee"),
    ("Ann Lee", "Ann Lee."),
    ("Basic", "Twin"),
    ("123", "124"),
    ("tire", "tires"),
    (":00Z", ":00.000001Z"),
    ("Z,3", "Z,3.01"),
  )
  row = "b,{tow_cells}".replace(was, now)
  expect outcome(file_of_rows("today", [row]), [file_of_same_tow("sat", "a")])
    == ["billed: a", "new: b", "copies: "]
  expect outcome(file_of_rows("today", ["a,{tow_cells}", row]), [])
    == ["billed: ", "new: a b", "copies: "]
}

test "billed rows that differ only in id are still accepted, and so are their copies" {
  expect outcome(file_of_same_tow("today", "c b a"), [
    file_of_same_tow("sat", "a b"),
    file_of_same_tow("sun", "c"),
  ]) == ["billed: a b c", "new: ", "copies: c b a"]
}

test "a placeholder in any spelling is refused just when it's whole and new" (seed: u32) {
  var rng = random.new(seed)
  word = each("N/A", "NA", "none", "unknown", "TBD", "no plate")
  vehicle = word.upper_ascii().replace(" ", "")
  today = file_of_one_plate("today", "a", respell_plate(word, edit rng))
  expect outcome(today, []) == [placeholder("today:2", vehicle)]

  sat = file_of_one_plate("sat", "a", respell_plate(word, edit rng))
  expect outcome(today, [sat]) == ["billed: a", "new: ", "copies: a"]
  for plate in ["{word}1", "X{word}", "{word}/", word[1..]] {
    expect outcome(file_of_one_plate("today", "b", respell_plate(plate, edit rng)), [sat])
      == ["billed: a", "new: b", "copies: "]
  }
}

test "a renumbered row is called the same tow, and isn't asked for its plate" {
  expect outcome(file_of_one_plate("today", "7", "N/A"), [file_of_one_plate("sat", "007", "N/A")])
    == [same_tow("today:2", "7", "007", "sat:2")]
}
