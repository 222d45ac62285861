import ./incidents { Breakdown, Plan }
import ./pricing { Miles }

const rates = Rates { hookup_fee: 65, per_mile: 4.50 }

fn tow(id: Str, after: Duration, miles: Miles) -> Callout {
  plan = Plan { name: "Basic", allowance: 5 }
  breakdown = Breakdown { vehicle: "V1", fault: "belt" }
  Callout { time: Moment.epoch() + after, id, member: "Ann", plan, breakdown, miles }
}

// Gives each entry's id, and what its member owed and now owes.
fn outcome(billed: [Callout], new: [Callout], at_rates: Rates = rates) -> List<Text> {
  made = bill(billed, new, at_rates)
  made.entries.map(entry => {
    ruling = made.rulings[entry.at]
    was = if entry.was is some(shares) { "{shares.member}" } else { "new" }
    "{ruling.callout.id}: {was} to {ruling.shares.member}"
  })
}

test "a billed tow whose shares stay the same has no entry, even if its reason changes" {
  expect outcome([tow("b", 1h, 2)], []) == []
  expect outcome([tow("b", 1h, 2)], [tow("a", 0h, 3)]) == ["a: new to 0.00"]
}

test "nor does one whose covered miles change by less than a cent's worth" {
  cheap = Rates { hookup_fee: 65, per_mile: 0.10 }
  expect outcome([tow("b", 1h, 5)], [tow("a", 0h, 0.04)], cheap) == ["a: new to 0.00"]
  expect outcome([tow("b", 1h, 5)], [tow("a", 0h, 0.05)], cheap)
    == ["a: new to 0.00", "b: 0.00 to 0.01"]
}

test "a late tow can regroup a chain of incidents, days after its own has closed" {
  billed = [tow("b", 40h, 5), tow("c", 80h, 5), tow("d", 120h, 5), tow("e", 160h, 5)]
  expect outcome(billed, [tow("a", 0h, 5)]) == [
    "a: new to 0.00",
    "b: 0.00 to 22.50",
    "c: 22.50 to 0.00",
    "d: 0.00 to 22.50",
    "e: 22.50 to 0.00",
  ]
}
