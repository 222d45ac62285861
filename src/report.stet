// Words each ruling for a clerk: who pays what, and why.
import time
import ./incidents { Callout, Ruling }
import ./pricing { Miles, Rates }

fn miles_text(miles: Miles) -> Text {
  if miles == 1 { "1 mile" } else { "{miles.text().without_trailing_zeros()} miles" }
}

fn time_text(callout: Callout) -> Text { time.Timestamp.of(callout.time).text() }

fn incident_reason(rulings: [Ruling], at: Size) -> Text {
  ruling = rulings[at]
  if ruling.first != at {
    first = rulings[ruling.first].callout
    return "Repeat of {first.id}: same vehicle and fault, within 48 hours of {time_text(first)}."
  }

  previous =
    ruling.previous else return "New incident: no earlier tow of this vehicle for this fault."
  closed = rulings[rulings[previous].first].callout
  "New incident: over 48 hours since {closed.id} opened the last one, at {time_text(closed)}."
}

fn allowance_reason(rulings: [Ruling], at: Size) -> Text {
  ruling = rulings[at]
  plan = rulings[ruling.first].callout.plan
  before = "{miles_text(ruling.available)} available"
  after = "{miles_text(ruling.remaining())} left"
  "The {plan.name} plan covers {miles_text(plan.allowance)} per incident: {before}, {after} after this tow."
}

fn payment_reason(ruling: Ruling, rates: Rates) -> Text {
  excess = miles_text(ruling.callout.miles - ruling.covered)
  club = "The club pays the ${rates.hookup_fee} hookup fee and for {miles_text(ruling.covered)}"
  "{club}, and the member for {excess}, at ${rates.per_mile} a mile."
}

// Returns the lines for the ruling at `at`. The other rulings give its reasons.
pub fn statement(rulings: [Ruling], at: Size, rates: Rates) -> Text {
  ruling = rulings[at]
  callout = ruling.callout
  breakdown = callout.breakdown
  shares = ruling.shares
  """
    {callout.id}: club pays ${shares.club}, {callout.member} owes ${shares.member}, of ${shares.cost}
      {breakdown.vehicle} was towed {miles_text(callout.miles)} for {breakdown.fault} at {time_text(callout)}.
      {incident_reason(rulings, at)}
      {allowance_reason(rulings, at)}
      {payment_reason(ruling, rates)}

    """
}
