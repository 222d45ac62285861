// A slow, plain adjudicator, written from SPEC.md, README.md and NOTES.md. It imports none of the
// program, so that the two can't share a mistake. Money is in cents, and miles are in hundredths.

pub data Plan { name: Text, allowance: Int }
pub data Prices { hookup_fee: Int, per_mile: Int }

// `second` counts from the start of January 2027.
pub data Tow {
  id: Text,
  member: Text,
  plan: Plan,
  vehicle: Text,
  fault: Text,
  second: Int,
  miles: Int,
}

pub fn two_places(hundredths: Int) -> Text { "{hundredths / 100}.{(hundredths % 100).zero_pad(2)}" }

pub fn clock_text(second: Int) -> Text {
  clock = [second / 3600 % 24, second / 60 % 60, second % 60].map(n => n.zero_pad(2)).join(":")
  "2027-01-{(1 + second / 86_400).zero_pad(2)}T{clock}"
}

fn distance(miles: Int) -> Text {
  if miles == 100 { return "1 mile" }
  if miles % 100 == 0 { return "{miles / 100} miles" }
  "{two_places(miles).trim_suffix("0")} miles"
}

fn charge(miles: Int, prices: Prices) -> Int {
  exact = miles * prices.per_mile
  exact / 100 + if exact % 100 >= 50 { 1 } else { 0 }
}

// `earlier` has the earlier tows of this vehicle for this fault. Returns those that are in its
// incident, and the reason.
fn incident_of(tow: Tow, earlier: [Tow]) -> (List<Tow>, Text) {
  var last = List<Tow>()
  for other in earlier {
    if last.size > 0 and other.second > last[0].second + 48 * 3600 { last.clear() }
    last.push(other)
  }

  first =
    last.first() else return ([], "New incident: no earlier tow of this vehicle for this fault.")
  opened = "{clock_text(first.second)}Z"
  if tow.second > first.second + 48 * 3600 {
    return ([], "New incident: over 48 hours since {first.id} opened the last one, at {opened}.")
  }

  (last, "Repeat of {first.id}: same vehicle and fault, within 48 hours of {opened}.")
}

data Statement { tow: Tow, club: Int, member: Int, text: Text }

fn statement(tow: Tow, earlier: [Tow], prices: Prices) -> Statement {
  alike = earlier.filter(other => other.vehicle == tow.vehicle and other.fault == tow.fault)
  (incident, reason) = incident_of(tow, alike)
  plan = (incident.first() else tow).plan
  available = max(plan.allowance - incident.sum(other => other.miles), 0)
  excess = max(tow.miles - available, 0)
  left = max(available - tow.miles, 0)
  cost = prices.hookup_fee + charge(tow.miles, prices)
  owed = charge(excess, prices)
  text = """
    {tow.id}: club pays ${two_places(cost - owed)}, {tow.member} owes ${two_places(owed)}, of ${two_places(cost)}
      {tow.vehicle} was towed {distance(tow.miles)} for {tow.fault} at {clock_text(tow.second)}Z.
      {reason}
      The {plan.name} plan covers {distance(plan.allowance)} per incident: {distance(available)} available, {distance(left)} left after this tow.
      The club pays the ${two_places(prices.hookup_fee)} hookup fee and for {distance(tow.miles - excess)}, and the member for {distance(excess)}, at ${two_places(prices.per_mile)} a mile.

    """
  Statement { tow, club: cost - owed, member: owed, text }
}

fn statements(tows: [Tow], prices: Prices) -> List<Statement> {
  in_order = tows.sorted_by(tow => (tow.second, tow.id[..]))
  List.filled_by(tows.size, at => statement(in_order[at], in_order[..at], prices))
}

// The first of `earlier` that differs from this tow in nothing but its id.
pub fn find_same_tow(tow: Tow, earlier: [Tow]) -> Int? {
  earlier.find_where(other => Tow { ..other, id: tow.id } == tow)
}

pub const placeholders: List<Text> = ["N/A", "NA", "NONE", "UNKNOWN", "TBD", "NOPLATE"]

// The model's names are all ASCII, but for the other ways to type a full stop.
fn name_words(name: Str) -> List<Text> {
  spaced = name.replace(".", " ").replace("\u{ff0e}", " ").replace("…", " ")
  spaced.lower_ascii().words().map(word => Text(word))
}

// With no name, everyone's tows are shown.
pub fn is_shown(tow: Tow, name: Str?) -> Bool {
  wanted = name else return true
  name_words(tow.member) == name_words(wanted)
}

// All that the program should print, when it's given no billed files.
pub fn output(tows: [Tow], prices: Prices, name: Str? = none) -> Text {
  shown = statements(tows, prices).filter(statement => is_shown(statement.tow, name))
  shown.map(statement => statement.text).join("\n")
}

fn dollars(cents: Int) -> Text {
  "{if cents < 0 { "-" } else { "" }}${two_places(cents.abs())}"
}

fn difference(cents: Int) -> Text {
  "{dollars(cents.abs())} {if cents > 0 { "more" } else { "less" }}"
}

fn correction(was: Statement, now: Statement) -> Text {
  """
    Correction to {now.tow.id}: club pays {difference(now.club - was.club)}, {now.tow.member} owes {difference(now.member - was.member)}
      Was: club {dollars(was.club)}, member {dollars(was.member)}. Now: club {dollars(now.club)}, member {dollars(now.member)}.
    {now.text.lines()[1..5].join("\n")}

    """
}

// All that it should print for `tows`, when the billed files have each of `billed` at least once.
pub fn output_after(billed: [Tow], tows: [Tow], prices: Prices, name: Str? = none) -> Text {
  new = tows.filter(tow => not billed.has(tow))
  before = statements(billed, prices)
  var parts = List<Text>(), club = 0, members = 0
  for now in statements(new + billed, prices) {
    if not is_shown(now.tow, name) { continue }
    if before.first_where(was => was.tow == now.tow) is some(was) {
      if (was.club, was.member) == (now.club, now.member) { continue }
      parts.push(correction(was, now))
      club += now.club - was.club
      members += now.member - was.member
    } else {
      parts.push(now.text)
      club += now.club
      members += now.member
    }
  }

  shown = new.filter(tow => is_shown(tow, name))
  copies = tows.count(tow => is_shown(tow, name)) - shown.size
  cost = shown.sum(tow => prices.hookup_fee + charge(tow.miles, prices))
  parts.push(
    "Total: {shown.size} new, {parts.size - shown.size} corrected, {copies} already billed: "
      + "club pays {dollars(club)}, members owe {dollars(members)}, of {dollars(cost)}\n"
  )
  parts.join("\n")
}
