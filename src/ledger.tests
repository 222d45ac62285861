import random
import ./callouts_file { read_callouts }
import ./rates_file { read_club }
import ./spellings { respell_plate }

// Basic and Twin cover the same miles, but are different plans.
const rates = "hookup fee = 65\nrate per mile = 4.50\nplan Basic = 5\nplan Twin = 5\n"
const columns = "id,member,plan,vehicle,fault,time,miles"
const tow_cells = "Ann Lee,Basic,ABC 123,flat tire,2027-01-02T14:00:00Z,3"

fn file_of(name: Str, rows: [Text]) -> File {
  File { name, contents: read_callouts("{columns}\n{rows.join("\n")}", read_club(rates)) }
}

// Its rows differ only in id.
fn file_with(name: Str, ids: Str) -> File {
  file_of(name, ids.words().map(id => "{id},{tow_cells}"))
}

// Each id has a member of its own.
fn file_of_tows(name: Str, ids: Str) -> File {
  file_of(name, ids.words().map(id => "{id},{id} {tow_cells}"))
}

fn ids(callouts: [Callout]) -> Text { callouts.map(callout => callout.id).join(" ") }

fn outcome(callouts: File, billed_files: [File]) -> List<Text> {
  tows = merge(callouts, billed_files) catch e {
    return e.refusals.flat_map(bad => {
      bad.problems.map(problem => "{bad.file}:{problem.line else 0}: {problem.message}")
    })
  }

  ["billed: {ids(tows.billed)}", "new: {ids(tows.new)}", "copies: {ids(tows.copies)}"]
}

fn already_billed(id: Str, place: Str) -> Text {
  "id \"{id}\" is already billed at {place}, and this row isn't a copy of that one"
}

test "with no billed files, every callout is new" {
  expect outcome(file_of_tows("today", "a b"), []) == ["billed: ", "new: a b", "copies: "]
}

test "copies are one tow, and only those in the callouts file are counted" {
  billed_files = [file_of_tows("sat", "a b"), file_of_tows("sun", "b a c")]
  expect outcome(file_of_tows("today", "d b e"), billed_files)
    == ["billed: a b c", "new: d e", "copies: b"]
}

test "a copy may write its plan, vehicle, fault, time and miles in another way" {
  row = " C1 , Ann Lee ,BASIC,abc-123,Flat-tire.,2027-01-02T09:00:00.0000009-05:00,3.00"
  expect outcome(file_of("today", [row]), [file_with("sat", "C1")])
    == ["billed: C1", "new: ", "copies: C1"]
}

test "an id in another case is another id" {
  expect outcome(file_of_tows("today", "c1"), [file_of_tows("sat", "C1")])
    == ["billed: C1", "new: c1", "copies: "]
}

test "a row with a billed id is a bad record if anything else differs, in either kind of file" {
  (was, now) = each(
    ("C1", "C\u{200b}1"),
    ("C1", "Ｃ1"),
    ("Ann Lee", "ann lee"),
    ("Ann Lee", "Ann  Lee"),
    ("Ann Lee", "Ann.Lee"),
    ("Basic", "Twin"),
    ("123", "124"),
    ("tire", "tires"),
    (":00Z", ":00.000001Z"),
    ("Z,3", "Z,3.01"),
  )
  row = "C1,{tow_cells}".replace(was, now)
  changed = file_of("changed", [row])
  sat = file_with("sat", "C0 C1")
  problems = ["changed:2: {already_billed(row.cut(',').0, "sat:3")}"]
  expect outcome(changed, [sat]) == problems
  expect outcome(file_with("today", ""), [sat, changed]) == problems
}

test "a file still can't have an id twice, even as copies" {
  (once, twice) = (file_with("once", "a"), file_with("twice", "a a"))
  problems: List<Text> = [`twice:3: id "a" is already used on line 2`]
  expect outcome(twice, [once]) == problems and outcome(once, [twice]) == problems
}

test "every file's problems are listed by line, and a bad record hides no conflict" {
  longer = "{tow_cells}0"
  today = file_of("today", ["a,{longer}", "x", "b,{longer}"])
  sat = file_of("sat", ["y", "a,{tow_cells}"])
  sun = file_of("sun", ["a,{longer}", "b,{tow_cells}", "z"])
  expect outcome(today, [file_with("fri", "c"), sat, sun]) == [
    "today:2: {already_billed("a", "sat:3")}",
    "today:3: expected 7 cells, but found 1",
    "today:4: {already_billed("b", "sun:3")}",
    "sat:2: expected 7 cells, but found 1",
    "sun:2: {already_billed("a", "sat:3")}",
    "sun:4: expected 7 cells, but found 1",
  ]
}

fn same_tow(id: Str, other_id: Str, place: Str) -> Text {
  "id \"{id}\" is the same tow as \"{other_id}\" at {place}: only the id differs"
}

test "each renumbered row names the tow's first row, and a billed one comes before any new one" {
  expect outcome(file_with("today", "c b a"), [])
    == ["today:3: {same_tow("b", "c", "today:2")}", "today:4: {same_tow("a", "c", "today:2")}"]
  expect outcome(file_with("today", "c1 C1"), [file_with("sat", "C2 C1"), file_with("sun", "C0")])
    == ["today:2: {same_tow("c1", "C2", "sat:2")}"]
}

test "a row with a new id is a new tow if anything else differs, however little" {
  (was, now) = each(
    ("Ann Lee", "ann lee"),
    ("Ann Lee", "Ann Lee."),
    ("Basic", "Twin"),
    ("123", "124"),
    ("tire", "tires"),
    (":00Z", ":00.000001Z"),
    ("Z,3", "Z,3.01"),
  )
  row = "b,{tow_cells}".replace(was, now)
  expect outcome(file_of("today", [row]), [file_with("sat", "a")])
    == ["billed: a", "new: b", "copies: "]
  expect outcome(file_of("today", ["a,{tow_cells}", row]), [])
    == ["billed: ", "new: a b", "copies: "]
}

test "billed rows that differ only in id are still accepted, and so are their copies" {
  expect outcome(file_with("today", "c b a"), [file_with("sat", "a b"), file_with("sun", "c")])
    == ["billed: a b c", "new: ", "copies: c b a"]
}

fn file_with_plate(name: Str, id: Str, plate: Str) -> File {
  file_of(name, ["{id},{tow_cells.replace("ABC 123", plate)}"])
}

test "a placeholder in any spelling is refused just when it's whole and new" (seed: u32) {
  var rng = random.new(seed)
  word = each("N/A", "NA", "none", "unknown", "TBD", "no plate")
  vehicle = word.upper_ascii().replace(" ", "")
  today = file_with_plate("today", "a", respell_plate(word, edit rng))
  expect outcome(today, [])
    == ["today:2: vehicle \"{vehicle}\" is a placeholder: give the plate or the VIN"]

  sat = file_with_plate("sat", "a", respell_plate(word, edit rng))
  expect outcome(today, [sat]) == ["billed: a", "new: ", "copies: a"]
  for plate in ["{word}1", "X{word}", "{word}/", word[1..]] {
    expect outcome(file_with_plate("today", "b", respell_plate(plate, edit rng)), [sat])
      == ["billed: a", "new: b", "copies: "]
  }
}

test "a renumbered row is called the same tow, and isn't asked for its plate" {
  expect outcome(file_with_plate("today", "7", "N/A"), [file_with_plate("sat", "007", "N/A")])
    == ["today:2: {same_tow("7", "007", "sat:2")}"]
}
