// Runs on random rates and tows, compared with model.tests or with other runs.
import random
import server/scenarios { CommandResult, run_command, write_file }
import ../main { first_lines, refused, unknown_member, with_tool }
import ../messages { placeholder, same_tow }
import ../model { Plan, Prices, Tow, two_places }
import ../samples { csv_of }
import ../spellings { respell_fault, respell_member, respell_name, respell_plate }

// Half are whole numbers, so that a tow often uses up an allowance exactly.
fn random_amount(most: Int, edit rng: random.Rng) -> Int {
  if rng.below(2) == 0 { 100 * rng.below(most + 1) } else { rng.below(100 * most + 1) }
}

const member_names: List<Text> = [
  "Ann",
  "ANN",
  "Ann.",
  "A.nn",
  "Ann Lee",
  "Ann\u{ff0e}Lee",
  "Ann… Lee",
  "Lee, Bo",
  "lee,  bo",
  "Lee. Bo",
]

// There are few values, so that tows often tie, repeat and land on or just past a window's end.
fn random_tow(number: Int, plans: [Plan], edit rng: random.Rng) -> Tow {
  Tow {
    id: "C{number}",
    member: member_names[rng.below(member_names.size)],
    plan: plans[rng.below(plans.size)],
    vehicle: ["ABO12", "AB012"][rng.below(2)],
    fault: ["flat tire", "flat tires", "flattire"][rng.below(3)],
    second: 86_400 * (1 + rng.below(8)) + rng.below(2),
    miles: random_amount(9, edit rng),
  }
}

// Leaves out any that differs from another only in id, since that would stop the run.
fn random_tows(count: Int, plans: [Plan], edit rng: random.Rng) -> List<Tow> {
  var tows = List<Tow>()
  for number in 0..count {
    tow = random_tow(number, plans, edit rng)
    if model.find_same_tow(tow, tows) is none { tows.push(tow) }
  }

  tows
}

// Spells the names in any way, and gives the time in any zone, with or without its :00 seconds.
fn row_of(tow: Tow, edit rng: random.Rng) -> Text {
  (offset, minutes) = [("Z", 0), ("-05:00", -300), ("+05:30", 330)][rng.below(3)]
  clock = model.clock_text(tow.second + 60 * minutes)
  local = if rng.below(2) == 0 { clock.trim_suffix(":00") } else { clock[..] }
  plan = respell_name(tow.plan.name, edit rng)
  vehicle = respell_plate(tow.vehicle, edit rng)
  fault = respell_fault(tow.fault, edit rng)
  "{tow.id},\"{tow.member}\",{plan},{vehicle},\"{fault}\",{local}{offset},{two_places(tow.miles)}"
}

// Draws rates and tows, and writes the rates file.
fn random_club(edit rng: random.Rng) -> (Prices, List<Tow>) {
  prices = Prices { hookup_fee: random_amount(90, edit rng), per_mile: random_amount(9, edit rng) }
  plans = ["Basic", "Plus RV"].map(name => Plan { name, allowance: random_amount(15, edit rng) })
  tows = random_tows(rng.below(40), plans, edit rng)
  var settings = plans.map(plan => "plan {plan.name} = {two_places(plan.allowance)}")
  settings.push("hookup fee = {two_places(prices.hookup_fee)}")
  settings.push("rate per mile = {two_places(prices.per_mile)}")

  // The limit is often just enough for the longest tow, and so is less than its incident's total.
  longest = (tows.map(tow => tow.miles).max() else 0) + rng.below(2)
  if rng.below(4) > 0 { settings.push("longest tow = {two_places(longest)}") }
  rng.shuffle(edit settings)
  write_file("rates", settings.join("\n"))
  (prices, tows)
}

// Returns the tows in the order that they were written.
fn write_shuffled(name: Str, tows: [Tow], edit rng: random.Rng) -> List<Tow> {
  var shuffled = copy tows
  rng.shuffle(edit shuffled)
  write_file(name, csv_of(shuffled.map(tow => row_of(tow, edit rng))))
  shuffled
}

// Writes about a third of the tows, whatever their times, so that files overlap and tows come late.
fn write_export(name: Str, tows: [Tow], edit rng: random.Rng) -> List<Tow> {
  chosen = tows.filter(_ => rng.below(3) == 0)
  write_shuffled(name, chosen, edit rng)
}

// Writes an export for each day. Returns the files' names, and each of their tows once.
fn write_days(count: Int, tows: [Tow], edit rng: random.Rng) -> (List<Text>, List<Tow>) {
  names = List.filled_by(count, day => "day{day}")
  var written = List<Tow>()
  for name in names {
    for tow in write_export(name, tows, edit rng) { written.push_unique(tow) }
  }

  (names, written)
}

test "the whole output is a simple model's, for any tows and rates" (seed: u32) with scenarios {
  with_tool(() => {
    var rng = random.new(seed)
    (prices, tows) = random_club(edit rng)
    _ = write_shuffled("tows", tows, edit rng)
    expect run_command("tows rates") == CommandResult { stdout: model.output(tows, prices) }
  })
}

test "with billed files too, the whole output is a simple model's" (seed: u32) with scenarios {
  with_tool(() => {
    var rng = random.new(seed)
    (prices, tows) = random_club(edit rng)
    (names, billed) = write_days(1 + rng.below(3), tows, edit rng)
    today = write_export("tows", tows, edit rng)
    expect run_command("tows rates {names.join(" ")}")
      == CommandResult { stdout: model.output_after(billed, today, prices) }
  })
}

test "for one member too, the whole output is a simple model's" (seed: u32) with scenarios {
  with_tool(() => {
    var rng = random.new(seed)
    (prices, tows) = random_club(edit rng)
    (files, billed) = write_days(rng.below(4), tows, edit rng)
    today = write_export("tows", tows, edit rng)
    for name in ["Ann", "Ann Lee", "Lee, Bo", "Lee Bo"] {
      typed = respell_member(name, edit rng)
      expected = if not (today + billed).any(tow => model.is_shown(tow, name)) {
        unknown_member(typed)
      } else if files.is_empty() {
        CommandResult { stdout: model.output(today, prices, name) }
      } else {
        CommandResult { stdout: model.output_after(billed, today, prices, name) }
      }

      expect run_command("tows rates {files.join(" ")} --member '{typed}'") == expected
    }
  })
}

test "a run is refused for just the new rows that the model finds bad" (seed: u32) with scenarios {
  with_tool(() => {
    var rng = random.new(seed), problems = List<Text>()
    (prices, with_plates) = random_club(edit rng)
    stand_in = model.placeholders[rng.below(model.placeholders.size)]
    drawn = with_plates.map(tow => {
      if rng.below(8) == 0 { Tow { ..tow, vehicle: stand_in } } else { tow }
    })

    renumbered = drawn.filter(_ => rng.below(4) == 0).map(tow => Tow { ..tow, id: "0{tow.id}" })
    tows = drawn + renumbered
    billed = write_export("billed", tows, edit rng)
    today = write_export("tows", tows, edit rng)
    for at, tow in today {
      if billed.has(tow) { continue }
      earlier = billed + today[..at]
      if model.find_same_tow(tow, earlier) is some(n) {
        place = if n < billed.size { "billed:{n + 2}" } else { "tows:{n - billed.size + 2}" }
        problems.push(same_tow("tows:{at + 2}", tow.id, earlier[n].id, place))
      } else if tow.vehicle == stand_in {
        problems.push(placeholder("tows:{at + 2}", stand_in))
      }
    }

    accepted = CommandResult { stdout: model.output_after(billed, today, prices) }
    expect run_command("tows rates billed")
      == if problems.is_empty() { accepted } else { refused(problems) }
    expect run_command("billed rates billed")
      == CommandResult { stdout: model.output_after(billed, billed, prices) }
  })
}

test "shuffling the billed files or their rows changes no byte of the output" (seed: u32)
    with scenarios {
  with_tool(() => {
    var rng = random.new(seed), names: List<Text> = ["fri", "sat", "sun"]
    (_, tows) = random_club(edit rng)
    files = (names + ["tows"]).map(name => (name, write_export(name, tows, edit rng)))
    expected = run_command("tows rates {names.join(" ")}")
    for (name, file_tows) in files { _ = write_shuffled(name, file_tows, edit rng) }
    rng.shuffle(edit names)
    expect expected.exit_code == 0 and run_command("tows rates {names.join(" ")}") == expected
  })
}

// Reads an amount such as "13.50, Ann" or "13.50 less, Ann", in cents.
fn cents_at_start(text: Str) -> Int {
  (amount, direction) = text.cut(',').0.cut(' ')
  cents = amount.replace(".", "").to_int() else panic("{amount} is an amount")
  if direction == "less" { -cents } else { cents }
}

// Posts each statement and correction to its tow's account, as a clerk would, from its first line.
fn post(stdout: Str, edit accounts: Map<Text, (Int, Int)>) {
  for line in first_lines(stdout) {
    if line.is_empty() or line.starts_with("Total: ") { continue }
    id = line.trim_prefix("Correction to ").cut(':').0
    expect accounts.has(id) == line.starts_with("Correction to ")
    amounts = line.split('$').list()
    (club, member) = accounts.get(id) else (0, 0)
    accounts[id] = (club + cents_at_start(amounts[1]), member + cents_at_start(amounts[2]))
  }
}

test "run by run, each tow's statement and corrections add up to its bill from one run" (seed: u32)
    with scenarios {
  with_tool(() => {
    var rng = random.new(seed), accounts = Map<Text, (Int, Int)>()
    (_, tows) = random_club(edit rng)
    (names, sent) = write_days(4, tows, edit rng)
    for day, name in names {
      post(run_command("{name} rates {names[..day].join(" ")}").stdout, edit accounts)
    }

    _ = write_shuffled("tows", sent, edit rng)
    var from_one_run = Map<Text, (Int, Int)>()
    post(run_command("tows rates").stdout, edit from_one_run)
    expect accounts.size == sent.size and accounts == from_one_run
  })
}
