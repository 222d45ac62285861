// Groups tows into incidents, and spends each incident's allowance in time order.
import ./pricing { Miles, Rates, Shares }

pub const window = 48h

pub data Plan { name: Text, allowance: Miles }

// Tows can only share an incident if they have the same breakdown.
pub data Breakdown { vehicle: Text, fault: Text }

// Callouts are ordered field by field, so `time` has to be first. `id` then breaks a tie.
pub data Callout {
  time: Moment,
  id: Text,
  member: Text,
  plan: Plan,
  breakdown: Breakdown,
  miles: Miles,
}

pub Plan is Ordered
pub Breakdown is Ordered
pub Callout is Ordered

// The decision on one callout. `first` and `previous` are positions in the list of rulings.
pub data Ruling {
  callout: Callout,
  first: Size,       // the tow that opened the incident, which may be this one
  previous: Size?,   // the latest earlier tow with this breakdown, in any incident
  available: Miles,  // what was left of the incident's allowance before this tow
  covered: Miles,    // the miles of this tow that the club pays for
  shares: Shares,
}

pub fn Ruling.remaining(self) -> Miles { @available - @covered }

// Rules on the callout that comes after `rulings` in time order.
fn rule_on(callout: Callout, rulings: [Ruling], previous: Size?, rates: Rates) -> Ruling {
  var first = rulings.size, available = callout.plan.allowance
  if previous is some(at) {
    latest = rulings[at]

    // The window runs from the incident's first tow, so a repeat doesn't extend it.
    if callout.time - rulings[latest.first].callout.time <= window {
      first = latest.first
      available = latest.remaining()
    }
  }

  covered = min(callout.miles, available)
  shares = rates.split(callout.miles, covered)
  Ruling { callout, first, previous, available, covered, shares }
}

// Returns a ruling for each callout, in time order.
pub fn adjudicate(callouts: [Callout], rates: Rates) -> List<Ruling> {
  var rulings = List<Ruling>(), latest = Map<Breakdown, Size>()
  for at, callout in callouts.sorted() {
    rulings.push(rule_on(callout, rulings, latest.get(callout.breakdown), rates))
    latest[callout.breakdown] = at
  }

  rulings
}
