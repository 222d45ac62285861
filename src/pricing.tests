import ./samples { rates }

test "the member pays for the miles that aren't covered" {
  expect rates.split(12, 5) == Shares { cost: 119, club: 87.50, member: 31.50 }
  expect rates.split(12, 12) == Shares { cost: 119, club: 119, member: 0 }
  expect rates.split(12, 0) == Shares { cost: 119, club: 65, member: 54 }
  expect rates.split(0, 0) == Shares { cost: 65, club: 65, member: 0 }
}

test "two half cents don't add a cent to the cost" {
  // Each hundredth of a mile costs 4.5 cents.
  expect rates.split(0.02, 0.01) == Shares { cost: 65.09, club: 65.04, member: 0.05 }
}

test "less than half a cent is rounded down" {
  cheap = Rates { hookup_fee: 0, per_mile: 0.49 }
  expect cheap.split(0.01, 0) == Shares { cost: 0, club: 0, member: 0 }
}

test "a cost that's too large to count is none" {
  most: Miles = Hundredths.units(Int.max_value())
  expect rates.cost(most) is none
  expect Rates { hookup_fee: 0, per_mile: 1 }.cost(most) == Cents.units(Int.max_value())
  expect Rates { hookup_fee: 0.01, per_mile: 1 }.cost(most) is none
}
