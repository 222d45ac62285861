// Groups tows into incidents, and spends each incident's allowance in time order.
import ./pricing { Miles, Rates, Shares, is_price_of }

part incidents_proof

pub const window = 48h

pub data Plan { name: Text, allowance: Miles }

// Tows can only share an incident if they have the same breakdown.
pub data Breakdown { vehicle: Text, fault: Text }

// Callouts are ordered field by field, so `time` has to be first. `id` then breaks a tie.
pub data Callout {
  time: Moment,
  id: Text,
  member: Text,
  plan: Plan,
  breakdown: Breakdown,
  miles: Miles,
}

pub Plan is Ordered
pub Breakdown is Ordered
pub Callout is Ordered

// The decision on one callout. `first` and `previous` are positions in the list of rulings.
pub data Ruling {
  callout: Callout,
  first: Size,       // the tow that opened the incident, which may be this one
  previous: Size?,   // the latest earlier tow with this breakdown, in any incident
  available: Miles,  // what was left of the incident's allowance before this tow
  covered: Miles,    // the miles of this tow that the club pays for
  shares: Shares,
}

pub fn Ruling.remaining(self) -> Miles { @available - @covered }

// Whether `later` is a tow of the same vehicle, for the same fault, within 48 hours of `first`.
pub spec fn repeats(later: Callout, first: Callout) -> Bool {
  later.breakdown == first.breakdown and first.time <= later.time and later.time - first.time <= 48h
}

// The miles that the club covers in the incident that was opened at `first`.
pub spec fn covered_in(rulings: [Ruling], first: Int) -> Int {
  rulings.sum(ruling => if ruling.first == first { ruling.covered.units } else { 0 })
}

// A tow joins every earlier incident that it repeats, so there's at most one. It joins no other.
pub spec fn is_in_right_incident(ruling: Ruling, earlier: [Ruling]) -> Bool {
  ruling.first <= earlier.size
    and (ruling.first == earlier.size or earlier[ruling.first].first == ruling.first)
    and every at, other in earlier {
      if other.first == at {
        (ruling.first == at) == repeats(ruling.callout, other.callout)
      }
    }
}

// Whether `previous` is the last of the `earlier` tows with this breakdown, or none if none has it.
pub spec fn is_last_tow(previous: Size?, breakdown: Breakdown, earlier: [Ruling]) -> Bool {
  match previous {
    some(at) => at < earlier.size
      and earlier[at].callout.breakdown == breakdown
      and every i, other in earlier { i <= at or other.callout.breakdown != breakdown }
    none => every other in earlier { other.callout.breakdown != breakdown }
  }
}

// A statement explains a new incident by naming the first tow of `previous`'s incident. That tow
// opened the last incident with this breakdown, and did so over 48 hours before.
pub spec fn has_right_reason(ruling: Ruling, earlier: [Ruling]) -> Bool {
  if not is_last_tow(ruling.previous, ruling.callout.breakdown, earlier) { return false }
  previous = ruling.previous else return ruling.first == earlier.size
  opener = earlier[previous].first
  if ruling.first != earlier.size { return ruling.first == opener }
  opener <= previous
    and earlier[opener].first == opener
    and earlier[opener].callout.breakdown == ruling.callout.breakdown
    and ruling.callout.time - earlier[opener].callout.time > 48h
    and every at, other in earlier {
      if other.first == at and other.callout.breakdown == ruling.callout.breakdown { at <= opener }
    }
}

// A first tow has its plan's whole allowance, and a repeat has what the earlier tows left.
pub spec fn has_right_allowance(ruling: Ruling, earlier: [Ruling]) -> Bool {
  if ruling.first >= earlier.size { return ruling.available == ruling.callout.plan.allowance }
  allowance = earlier[ruling.first].callout.plan.allowance
  ruling.available.units == allowance.units - covered_in(earlier, ruling.first)
}

// The allowance is used before the member pays for anything, and the shares add up to the cost.
pub spec fn is_billed_right(ruling: Ruling, rates: Rates) -> Bool {
  miles = ruling.callout.miles.units
  shares = ruling.shares
  ruling.covered.units == min(miles, ruling.available.units)
    and is_price_of(shares.cost.units - rates.hookup_fee.units, miles, rates)
    and is_price_of(shares.member.units, miles - ruling.covered.units, rates)
    and shares.club.units + shares.member.units == shares.cost.units
}

// Rules on the callout that comes after `rulings` in time order.
fn rule_on(callout: Callout, rulings: [Ruling], previous: Size?, rates: Rates) -> Ruling {
  proved require every other in rulings { other.callout.time <= callout.time }
  proved require is_previous(rulings, previous, callout.breakdown)
  proved require is_last_tow(previous, callout.breakdown, rulings)
  claim result.callout == callout
  claim is_in_right_incident(result, rulings)
  claim has_right_reason(result, rulings)
  claim has_right_allowance(result, rulings)
  claim is_billed_right(result, rates)

  var first = rulings.size, available = callout.plan.allowance
  if previous is some(at) {
    latest = rulings[at]

    // The window runs from the incident's first tow, so a repeat doesn't extend it.
    if callout.time - rulings[latest.first].callout.time <= window {
      first = latest.first
      available = latest.remaining()
    }
  }

  covered = min(callout.miles, available)
  shares = rates.split(callout.miles, covered)
  Ruling { callout, first, previous, available, covered, shares }
}

// `latest` holds the position of each breakdown's last ruling, so no tow has to search for it.
fn rule_in_order(callouts: [Callout], rates: Rates) -> List<Ruling> {
  proved require is_in_time_order(callouts)
  claim result.map(ruling => ruling.callout) == callouts
  claim every at, ruling in result { is_in_right_incident(ruling, result[..at]) }
  claim every at, ruling in result { has_right_reason(ruling, result[..at]) }
  claim every at, ruling in result { has_right_allowance(ruling, result[..at]) }
  claim every ruling in result { is_billed_right(ruling, rates) }
  claim every at, ruling in result {
    covered_in(result, at) <= ruling.callout.plan.allowance.units
  }

  var rulings = List<Ruling>(), latest = Map<Breakdown, Size>()
  for at, callout in callouts {
    invariant every ruling in rulings { latest.has(ruling.callout.breakdown) }
    invariant every breakdown, i in latest {
      is_up_to_date(rulings, i) and rulings[i].callout.breakdown == breakdown
    }

    invariant every breakdown, i in latest { is_last_tow(i, breakdown, rulings) }
    invariant every i, ruling in rulings { is_in_right_incident(ruling, rulings[..i]) }
    invariant every i, ruling in rulings { has_right_reason(ruling, rulings[..i]) }
    invariant every i, ruling in rulings { has_right_allowance(ruling, rulings[..i]) }
    invariant every i, ruling in rulings {
      covered_in(rulings, i) <= ruling.callout.plan.allowance.units
    }

    previous = latest.get(callout.breakdown)
    next = rule_on(callout, rulings, previous, rates)
    proof new_ruling_is_up_to_date(rulings, next, previous)

    rulings.push(next)
    latest[callout.breakdown] = at
  }

  rulings
}

// Returns a ruling for each callout, in time order.
pub fn adjudicate(callouts: [Callout], rates: Rates) -> List<Ruling> {
  claim is_permutation(result.map(ruling => ruling.callout), callouts)
  claim every at in 1..result.size { result[at - 1].callout.time <= result[at].callout.time }
  claim every at, ruling in result { is_in_right_incident(ruling, result[..at]) }
  claim every at, ruling in result { has_right_reason(ruling, result[..at]) }
  claim every at, ruling in result { has_right_allowance(ruling, result[..at]) }
  claim every ruling in result { is_billed_right(ruling, rates) }

  // Of two tows at one instant, the one with the lower id draws on the allowance first.
  claim every at in 1..result.size {
    if result[at - 1].callout.time == result[at].callout.time {
      result[at - 1].callout.id <= result[at].callout.id
    }
  }

  // However many tows an incident has, the club never covers more than one allowance.
  claim every at, ruling in result {
    covered_in(result, at) <= ruling.callout.plan.allowance.units
  }

  rule_in_order(callouts.sorted(), rates)
}

pub proof fn shuffling_changes_nothing(a: [Callout], b: [Callout], rates: Rates) {
  require is_permutation(a, b)

  claim adjudicate(a, rates) == adjudicate(b, rates)
  prove identical(a.sorted(), b.sorted())
}
