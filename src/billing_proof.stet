// Shows that it doesn't matter how tows are split among runs, or in what order a run has them.
part of billing

spec fn Bill.charge_to(self, entry: Entry, tow: Callout, payer: Payer) -> Int {
  if @rulings.get(entry.at) is some(ruling) and ruling.callout == tow {
    @charge(entry, payer)
  } else {
    0
  }
}

// All that this bill charges for one tow.
pub spec fn Bill.charge_for(self, tow: Callout, payer: Payer) -> Int {
  @entries.sum(entry => @charge_to(entry, tow, payer))
}

// If the earlier runs have charged each tow what one run over the billed tows would, then after
// this run they've charged it what one run over all the tows would.
pub proof fn runs_add_up(
  billed: [Callout],
  new: [Callout],
  all: [Callout],
  rates: Rates,
  tow: Callout,
  payer: Payer,
) {
  require has_distinct_ids(new + billed), is_permutation(all, new + billed)

  claim if adjudicate(billed, rates) returns before {
    if bill(billed, new, rates) returns made {
      if adjudicate(all, rates) returns whole {
        cents_due(payer, shares_in(before, tow)) + made.charge_for(tow, payer)
          == cents_due(payer, shares_in(whole, tow))
      }
    }
  }

  shuffling_changes_nothing(all, new + billed, rates)
  if bill(billed, new, rates) returns made {
    if adjudicate(billed, rates) returns before {
      has_shares_for_just(before, billed)
      has_shares_for_just(made.rulings, new + billed)
      charges_the_difference(made, before, tow, payer)
    }
  }
}

proof fn charges_the_difference(made: Bill, before: [Ruling], tow: Callout, payer: Payer) {
  require are_changes(made.entries, before, made.rulings)
  require made.rulings.all_distinct(ruling => ruling.callout)
  require if shares_in(before, tow) is not none { shares_in(made.rulings, tow) is not none }

  claim made.charge_for(tow, payer)
    == cents_due(payer, shares_in(made.rulings, tow)) - cents_due(payer, shares_in(before, tow))

  if made.entries.find_where(entry => made.rulings[entry.at].callout == tow) is some(k) {
    sum_differs_at(made.entries, k, entry => made.charge_to(entry, tow, payer), _ => 0)
  }
}

pub proof fn shuffling_changes_no_bill(
  billed: [Callout],
  new: [Callout],
  other_billed: [Callout],
  other_new: [Callout],
  rates: Rates,
) {
  require has_distinct_ids(new + billed), has_distinct_ids(other_new + other_billed)
  require is_permutation(billed, other_billed), is_permutation(new, other_new)

  claim if bill(billed, new, rates) returns made {
    if bill(other_billed, other_new, rates) returns other { made == other }
  }

  shuffling_changes_nothing(billed, other_billed, rates)
  shuffling_changes_nothing(new + billed, other_new + other_billed, rates)
}

proof fn has_shares_for_just(rulings: [Ruling], tows: [Callout]) {
  require is_permutation(rulings.map(ruling => ruling.callout), tows)

  claim every ruling in rulings { tows.has(ruling.callout) }
  claim every tow in tows { shares_in(rulings, tow) is not none }
}
