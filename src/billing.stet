// Decides what a run bills, given the tows that earlier runs have billed.
import ./incidents { Callout, Ruling, adjudicate, shuffling_changes_nothing }
import ./pricing { Cents, Rates, Shares }

part billing_proof
part billing_spec

// A statement for the ruling at `at`, or a correction if that tow `was` billed with other shares.
pub data Entry { at: Size, was: Shares? }

// `rulings` has every tow, billed or new, since any of them can be another's reason.
pub data Bill { rulings: List<Ruling>, entries: List<Entry> }

// The sums are over a bill's entries. A correction counts as its difference, which may be negative.
pub data Total {
  new: Size,
  corrected: Size,
  already_billed: Size,
  club: Cents,
  members: Cents,
  cost: Cents,
}

// Returns an entry for each tow whose shares `now` aren't what they were `before`.
fn changes(before: [Ruling], now: [Ruling]) -> List<Entry> {
  proved require before.all_distinct(ruling => ruling.callout.id)
  proved require every earlier in before {
    every ruling in now {
      if ruling.callout.id == earlier.callout.id { ruling.callout == earlier.callout }
    }
  }

  claim are_changes(result, before, now)

  shares_by_id = Map.of(before, ruling => (ruling.callout.id, ruling.shares))
  var entries = List<Entry>()
  for at, ruling in now {
    was = shares_by_id.get(ruling.callout.id)
    if was != ruling.shares { entries.push(Entry { at, was }) }
  }

  entries
}

// Rules on the billed tows alone, and then on all the tows together, and bills the difference.
pub fn bill(billed: [Callout], take new: List<Callout>, rates: Rates) -> Bill {
  proved require has_distinct_ids(new + billed)
  claim result.rulings == adjudicate((old new) + billed, rates)
  claim are_changes(result.entries, adjudicate(billed, rates), result.rulings)

  // Every new tow gets a statement, and no billed tow gets another.
  claim every entry in result.entries {
    (entry.was is none) == (old new).has(result.rulings[entry.at].callout)
  }

  claim every tow in old new {
    any entry in result.entries { result.rulings[entry.at].callout == tow }
  }

  // No entry gains or loses a cent between the club and the member.
  claim every entry in result.entries {
    result.charge(entry, :club) + result.charge(entry, :member) == result.new_cost(entry)
  }

  // Sending billed files again charges nobody.
  claim if (old new).is_empty() { result.entries.is_empty() }

  var tows = new
  tows.extend(billed)
  rulings = adjudicate(tows, rates)
  before = adjudicate(billed, rates)
  entries = changes(before, rulings)
  proof has_shares_for_just(before, billed)
  prove every ruling in rulings { (old new).has(ruling.callout) != billed.has(ruling.callout) }
  prove every at, ruling in rulings {
    if (old new).has(ruling.callout) {
      any entry in entries { entry.at == at }
    }
  }

  Bill { rulings, entries }
}

// Returns none if a sum is too large to count in cents. The running sums are wider than that, since
// a later correction can bring one back into range.
pub fn Bill.total(self, already_billed: Size) -> Total? {
  spec club_sum = @entries.sum(entry => @charge(entry, :club))
  spec member_sum = @entries.sum(entry => @charge(entry, :member))
  spec cost_sum = @entries.sum(entry => @new_cost(entry))
  claim (result is not none) == (fits(club_sum) and fits(member_sum) and fits(cost_sum))
  claim if result is some(total) {
    total.new == @entries.count(entry => entry.was is none)
      and total.corrected == @entries.count(entry => entry.was is not none)
      and total.already_billed == already_billed
      and total.club.units == club_sum
      and total.members.units == member_sum
      and total.cost.units == cost_sum
  }

  var new: Size = 0, club: i128 = 0, members: i128 = 0, cost: i128 = 0
  for entry in @entries {
    now = @rulings[entry.at].shares
    club += now.club.units
    members += now.member.units
    if entry.was is some(was) {
      club -= was.club.units
      members -= was.member.units
    } else {
      new += 1
      cost += now.cost.units
    }
  }

  Total {
    new,
    corrected: @entries.size - new,
    already_billed,
    club: Cents.units(try Int.of(club)),
    members: Cents.units(try Int.of(members)),
    cost: Cents.units(try Int.of(cost)),
  }
}
