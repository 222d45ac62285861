// Words each ruling for a clerk: who pays what, and why.
import time
import ./billing { Entry, Total }
import ./incidents { Callout, Ruling, has_right_reason, is_in_right_incident, repeats }
import ./pricing { Cents, Rates, Shares, miles_text }

fn time_text(callout: Callout) -> Text { time.Timestamp.of(callout.time).text() }

fn tow_text(callout: Callout) -> Text {
  breakdown = callout.breakdown
  miles = miles_text(callout.miles)
  "{breakdown.vehicle} was towed {miles} for {breakdown.fault} at {time_text(callout)}."
}

// Whether `reason` is true of the tow, and names the incident that decided it.
spec fn is_true_reason(reason: Str, tow: Callout, earlier: [Ruling]) -> Bool {
  (reason == "New incident: no earlier tow of this vehicle for this fault."
      and every other in earlier { other.callout.breakdown != tow.breakdown })
    or any at, opener in earlier { opener.first == at and is_true_of(reason, tow, earlier, at) }
}

// The tow repeats the one at `at`, or else that one opened the last such incident, which has
// closed.
spec fn is_true_of(reason: Str, tow: Callout, earlier: [Ruling], at: Int) -> Bool {
  opener = earlier.get(at) else return false
  first = opener.callout
  if not (time_text(first) returns _) { return false }
  if repeats(tow, first) {
    return reason
      == "Repeat of {first.id}: same vehicle and fault, within 48 hours of {time_text(first)}."
  }

  reason
      == "New incident: over 48 hours since {first.id} opened the last one, at {time_text(first)}."
    and first.breakdown == tow.breakdown
    and tow.time - first.time > 48h
    and every i, other in earlier {
      if other.first == i and other.callout.breakdown == tow.breakdown { i <= at }
    }
}

fn incident_reason(rulings: [Ruling], at: Size) -> Text {
  require at < rulings.size

  // `adjudicate` claims this condition of every ruling.
  claim if is_in_right_incident(rulings[at], rulings[..at])
      and has_right_reason(rulings[at], rulings[..at]) {
    is_true_reason(result, rulings[at].callout, rulings[..at])
  }

  ruling = rulings[at]
  if ruling.first != at {
    first = rulings[ruling.first].callout
    return "Repeat of {first.id}: same vehicle and fault, within 48 hours of {time_text(first)}."
  }

  previous =
    ruling.previous else return "New incident: no earlier tow of this vehicle for this fault."
  closed = rulings[rulings[previous].first].callout
  "New incident: over 48 hours since {closed.id} opened the last one, at {time_text(closed)}."
}

fn allowance_reason(rulings: [Ruling], at: Size) -> Text {
  ruling = rulings[at]
  plan = rulings[ruling.first].callout.plan
  before = "{miles_text(ruling.available)} available"
  after = "{miles_text(ruling.remaining())} left"
  "The {plan.name} plan covers {miles_text(plan.allowance)} per incident: {before}, {after} after this tow."
}

fn payment_reason(ruling: Ruling, rates: Rates) -> Text {
  excess = miles_text(ruling.callout.miles - ruling.covered)
  club = "The club pays the ${rates.hookup_fee} hookup fee and for {miles_text(ruling.covered)}"
  "{club}, and the member for {excess}, at ${rates.per_mile} a mile."
}

// A statement and a correction open differently, and then have the same four lines.
fn with_reasons(opening: Str, rulings: [Ruling], at: Size, rates: Rates) -> Text {
  ruling = rulings[at]
  """
    {opening}
      {tow_text(ruling.callout)}
      {incident_reason(rulings, at)}
      {allowance_reason(rulings, at)}
      {payment_reason(ruling, rates)}

    """
}

// Returns the lines for the ruling at `at`. The other rulings give its reasons.
fn statement(rulings: [Ruling], at: Size, rates: Rates) -> Text {
  require at < rulings.size
  spec tow = rulings[at].callout
  spec due = rulings[at].shares
  claim result.starts_with(
    "{tow.id}: club pays ${due.club}, {tow.member} owes ${due.member}, of ${due.cost}\n"
      + "  {tow_text(tow)}\n  {incident_reason(rulings, at)}\n"
  )

  callout = rulings[at].callout
  shares = rulings[at].shares
  opening = "{callout.id}: club pays ${shares.club}, {callout.member} owes ${shares.member}, of ${shares.cost}"
  with_reasons(opening, rulings, at, rates)
}

fn change_text(was: Cents, now: Cents) -> Text {
  claim if now > was { result == "${now - was} more" }
  claim if now < was { result == "${was - now} less" }

  if now < was { "${was - now} less" } else { "${now - was} more" }
}

// Returns the lines for the ruling at `at`, whose tow `was` billed with other shares.
fn correction(rulings: [Ruling], at: Size, was: Shares, rates: Rates) -> Text {
  require at < rulings.size
  spec tow = rulings[at].callout
  spec due = rulings[at].shares
  claim result.starts_with(
    "Correction to {tow.id}: club pays {change_text(was.club, due.club)}, "
      + "{tow.member} owes {change_text(was.member, due.member)}\n"
      + "  Was: club ${was.club}, member ${was.member}. Now: club ${due.club}, member ${due.member}.\n"
      + "  {tow_text(tow)}\n  {incident_reason(rulings, at)}\n"
  )

  callout = rulings[at].callout
  now = rulings[at].shares
  club = change_text(was.club, now.club)
  member = change_text(was.member, now.member)
  opening = """
    Correction to {callout.id}: club pays {club}, {callout.member} owes {member}
      Was: club ${was.club}, member ${was.member}. Now: club ${now.club}, member ${now.member}.
    """
  with_reasons(opening, rulings, at, rates)
}

pub fn entry_text(rulings: [Ruling], entry: Entry, rates: Rates) -> Text {
  claim if entry.was is none { result == statement(rulings, entry.at, rates) }
  claim if entry.was is some(was) { result == correction(rulings, entry.at, was, rates) }

  match entry.was {
    none => statement(rulings, entry.at, rates)
    some(was) => correction(rulings, entry.at, was, rates)
  }
}

// A minus sign goes before the dollar sign.
fn sum_text(sum: Cents) -> Text {
  if sum < 0 { "-${sum.text().trim_prefix("-")}" } else { "${sum}" }
}

pub fn total_text(total: Total) -> Text {
  counts = "{total.new} new, {total.corrected} corrected, {total.already_billed} already billed"
  shares = "club pays {sum_text(total.club)}, members owe {sum_text(total.members)}"
  "Total: {counts}: {shares}, of {sum_text(total.cost)}\n"
}
