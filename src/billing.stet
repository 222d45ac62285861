// Decides what a run bills, given the tows that earlier runs have billed.
import ./incidents { Callout, Ruling, adjudicate }
import ./pricing { Cents, Rates, Shares }

// A statement for the ruling at `at`, or a correction if that tow `was` billed with other shares.
pub data Entry { at: Size, was: Shares? }

// `rulings` has every tow, billed or new, since any of them can be another's reason.
pub data Bill { rulings: List<Ruling>, entries: List<Entry> }

// The sums are over a bill's entries. A correction counts as its difference, which may be negative.
pub data Total {
  new: Size,
  corrected: Size,
  already_billed: Size,
  club: Cents,
  members: Cents,
  cost: Cents,
}

// Returns an entry for each tow whose shares `now` aren't what they were `before`.
fn changes(before: [Ruling], now: [Ruling]) -> List<Entry> {
  shares_by_id = Map.of(before, ruling => (ruling.callout.id, ruling.shares))
  var entries = List<Entry>()
  for at, ruling in now {
    was = shares_by_id.get(ruling.callout.id)
    if was != ruling.shares { entries.push(Entry { at, was }) }
  }

  entries
}

// Rules on the billed tows alone, and then on all the tows together, and bills the difference.
pub fn bill(billed: [Callout], take new: List<Callout>, rates: Rates) -> Bill {
  var tows = new
  tows.extend(billed)
  rulings = adjudicate(tows, rates)
  entries = changes(adjudicate(billed, rates), rulings)
  Bill { rulings, entries }
}

// Returns none if a sum is too large to count in cents. The running sums are wider than that, since
// a later correction can bring one back into range.
pub fn Bill.total(self, already_billed: Size) -> Total? {
  var new: Size = 0, club: i128 = 0, members: i128 = 0, cost: i128 = 0
  for entry in @entries {
    now = @rulings[entry.at].shares
    club += now.club.units
    members += now.member.units
    if entry.was is some(was) {
      club -= was.club.units
      members -= was.member.units
    } else {
      new += 1
      cost += now.cost.units
    }
  }

  Total {
    new,
    corrected: @entries.size - new,
    already_billed,
    club: Cents.units(try Int.of(club)),
    members: Cents.units(try Int.of(members)),
    cost: Cents.units(try Int.of(cost)),
  }
}
