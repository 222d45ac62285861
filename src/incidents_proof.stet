// Shows that a breakdown's last ruling is all that's needed to rule on its next tow.
part of incidents

spec fn is_in_time_order(callouts: [Callout]) -> Bool {
  every i in 0..callouts.size {
    every j in i..callouts.size { callouts[i].time <= callouts[j].time }
  }
}

// Whether the ruling at `at` belongs to the newest incident with its breakdown, and knows what's
// left of that incident's allowance.
spec fn is_up_to_date(rulings: [Ruling], at: Int) -> Bool {
  if not (0 <= at < rulings.size and rulings[at].first <= at) { return false }
  latest = rulings[at]
  opener = rulings[latest.first]
  opener.first == latest.first
    and opener.callout.breakdown == latest.callout.breakdown
    and latest.available.units - latest.covered.units
      == opener.callout.plan.allowance.units - covered_in(rulings, latest.first)
    and every i, other in rulings {
      if other.first == i
          and i != latest.first
          and other.callout.breakdown == latest.callout.breakdown {
        i < latest.first and opener.callout.time - other.callout.time > 48h
      }
    }
}

// Whether `previous` is where the breakdown's newest incident stands, or none if it has had none.
spec fn is_previous(rulings: [Ruling], previous: Size?, breakdown: Breakdown) -> Bool {
  match previous {
    some(at) => is_up_to_date(rulings, at) and rulings[at].callout.breakdown == breakdown
    none => every other in rulings { other.callout.breakdown != breakdown }
  }
}

proof fn new_ruling_is_up_to_date(rulings: [Ruling], ruling: Ruling, previous: Size?) {
  require every at, other in rulings {
    other.first <= at and other.callout.time <= ruling.callout.time
  }

  require is_previous(rulings, previous, ruling.callout.breakdown)
  require is_in_right_incident(ruling, rulings), has_right_allowance(ruling, rulings)
  claim is_up_to_date(rulings + [ruling], rulings.size)
}
