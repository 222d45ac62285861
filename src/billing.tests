import ./incidents { Plan }
import ./pricing { Hundredths, Miles }
import ./samples { rates, tow }

// Gives each entry's id, and what its member owed and now owes.
fn outcome(billed: [Callout], new: [Callout], at_rates: Rates = rates) -> List<Text> {
  made = bill(billed, new, at_rates)
  made.entries.map(entry => {
    ruling = made.rulings[entry.at]
    was = if entry.was is some(shares) { "{shares.member}" } else { "new" }
    "{ruling.callout.id}: {was} to {ruling.shares.member}"
  })
}

test "a billed tow whose shares stay the same has no entry, even if its reason changes" {
  expect outcome([tow("b", 1h, 2)], []) == []
  expect outcome([tow("b", 1h, 2)], [tow("a", 0h, 3)]) == ["a: new to 0.00"]
}

test "nor does one whose covered miles change by less than a cent's worth" {
  cheap = Rates { hookup_fee: 65, per_mile: 0.10 }
  expect outcome([tow("b", 1h, 5)], [tow("a", 0h, 0.04)], cheap) == ["a: new to 0.00"]
  expect outcome([tow("b", 1h, 5)], [tow("a", 0h, 0.05)], cheap)
    == ["a: new to 0.00", "b: 0.00 to 0.01"]
}

test "a late tow can regroup a chain of incidents, days after its own has closed" {
  billed = [tow("b", 40h, 5), tow("c", 80h, 5), tow("d", 120h, 5), tow("e", 160h, 5)]
  expect outcome(billed, [tow("a", 0h, 5)]) == [
    "a: new to 0.00",
    "b: 0.00 to 22.50",
    "c: 22.50 to 0.00",
    "d: 0.00 to 22.50",
    "e: 22.50 to 0.00",
  ]
}

// At a dollar a mile, the longest of these tows costs the most that can be counted.
const dollar_a_mile = Rates { hookup_fee: 0, per_mile: 1 }
const most: Miles = Hundredths.units(Int.max_value())
const top = Cents.units(Int.max_value())

fn tow_with(id: Str, after: Duration, miles: Miles, allowance: Miles) -> Callout {
  Callout { ..tow(id, after, miles), plan: Plan { name: "Any", allowance } }
}

fn sums(billed: [Callout], new: [Callout]) -> (Cents, Cents, Cents)? {
  total = try bill(billed, new, dollar_a_mile).total(0)
  (total.club, total.members, total.cost)
}

test "a cost of one cent too many can't be totaled, though each share could" {
  first = tow("a", 0h, most - 1)
  expect sums([], [first, tow("b", 1h, 1)]) == (5, top - 5, top)
  expect sums([], [first, tow("b", 1h, 1.01)]) is none
}

test "corrections alone can be too large to total, in either direction" {
  (billed_plan, late_plan, club) = each((most, Miles(0), -top), (Miles(0), most, top))
  billed = [tow_with("b", 1h, most, billed_plan), tow_with("d", 101h, 1, billed_plan)]
  late = [tow_with("a", 0h, 0, late_plan), tow_with("c", 100h, 0, late_plan)]
  expect sums(billed, late[..1]) == (club, -club, 0)
  expect sums(billed, late) is none
}

test "a sum that a later correction brings back into range is counted" {
  billed = [tow_with("b", 1h, most, most), tow_with("e", 201h, most, 0)]
  late = [tow_with("a", 0h, 0, 0), tow_with("c", 100h, 1, 0), tow_with("d", 200h, 0, most)]
  expect sums(billed, late) == (0, 1, 1)
}
