import ./incidents { adjudicate }
import ./samples { plus, rates, tow }

test "a first tow, its repeat and a later incident each give their reasons" {
  repeat = Callout { ..tow("b", 40h, 10.25), member: "Bob", plan: plus }
  rulings = adjudicate([tow("a", 0h, 4), repeat, tow("c", 50h, 20)], rates)
  expect statement(rulings, 0, rates).lines() == [
    "a: club pays $83.00, Ann owes $0.00, of $83.00",
    "  V1 was towed 4 miles for belt at 1970-01-01T00:00:00Z.",
    "  New incident: no earlier tow of this vehicle for this fault.",
    "  The Basic plan covers 5 miles per incident: 5 miles available, 1 mile left after this tow.",
    "  The club pays the $65.00 hookup fee and for 4 miles, and the member for 0 miles, at $4.50 a mile.",
  ]

  // The plan that's named is the first tow's.
  expect statement(rulings, 1, rates).lines() == [
    "b: club pays $69.50, Bob owes $41.63, of $111.13",
    "  V1 was towed 10.25 miles for belt at 1970-01-02T16:00:00Z.",
    "  Repeat of a: same vehicle and fault, within 48 hours of 1970-01-01T00:00:00Z.",
    "  The Basic plan covers 5 miles per incident: 1 mile available, 0 miles left after this tow.",
    "  The club pays the $65.00 hookup fee and for 1 mile, and the member for 9.25 miles, at $4.50 a mile.",
  ]

  // The window that has closed is a's, though b was the last tow.
  expect statement(rulings, 2, rates).lines() == [
    "c: club pays $87.50, Ann owes $67.50, of $155.00",
    "  V1 was towed 20 miles for belt at 1970-01-03T02:00:00Z.",
    "  New incident: over 48 hours since a opened the last one, at 1970-01-01T00:00:00Z.",
    "  The Basic plan covers 5 miles per incident: 5 miles available, 0 miles left after this tow.",
    "  The club pays the $65.00 hookup fee and for 5 miles, and the member for 15 miles, at $4.50 a mile.",
  ]
}

test "a new incident's reason names the last one with its own vehicle and fault" {
  tire = tow("tire", 99h, 1, fault: "tire")
  rulings = adjudicate([tow("a", 0h, 1), tow("b", 50h, 1), tire, tow("c", 100h, 1)], rates)
  expect incident_reason(rulings, 2)
    == "New incident: no earlier tow of this vehicle for this fault."
  expect incident_reason(rulings, 3)
    == "New incident: over 48 hours since b opened the last one, at 1970-01-03T02:00:00Z."
}

test "a negative sum has its sign before the dollar sign" {
  expect [0, 1, -1, -1800, Int.min_value()].map(cents => sum_text(Cents.units(cents)))
    == ["$0.00", "$0.01", "-$0.01", "-$18.00", "-$92233720368547758.08"]
}
