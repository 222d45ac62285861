// Says which entries a bill should have, and what each of them charges.
part of billing

pub spec fn has_distinct_ids(tows: [Callout]) -> Bool { tows.all_distinct(tow => tow.id) }

// The shares that these rulings give the tow, or none if it isn't among them.
pub spec fn shares_in(rulings: [Ruling], tow: Callout) -> Shares? {
  at = try rulings.find_where(ruling => ruling.callout == tow)
  rulings[at].shares
}

// Whether the entries are for just the tows whose shares have changed, once each and in order.
pub spec fn are_changes(entries: [Entry], before: [Ruling], now: [Ruling]) -> Bool {
  entries.map(entry => Int(entry.at))
      == range_list(0, now.size).filter(at => shares_in(before, now[at].callout) != now[at].shares)
    and every entry in entries {
      entry.at < now.size and entry.was == shares_in(before, now[entry.at].callout)
    }
}

pub type Payer = club | member

pub spec fn cents_due(payer: Payer, shares: Shares?) -> Int {
  due = shares else return 0
  if payer is :club { due.club.units } else { due.member.units }
}

// A statement charges a tow's share, and a correction charges the difference.
pub spec fn Bill.charge(self, entry: Entry, payer: Payer) -> Int {
  ruling = @rulings.get(entry.at) else return 0
  cents_due(payer, ruling.shares) - cents_due(payer, entry.was)
}

// A correction moves money between the club and a member, and adds no cost.
spec fn Bill.new_cost(self, entry: Entry) -> Int {
  if entry.was is none and @rulings.get(entry.at) is some(ruling) {
    ruling.shares.cost.units
  } else {
    0
  }
}

spec fn fits(cents: Int) -> Bool { Int.min_value() <= cents <= Int.max_value() }
