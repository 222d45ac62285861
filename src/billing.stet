// Decides what a run bills, given the tows that earlier runs have billed.
import ./incidents { Callout, Ruling, adjudicate }
import ./pricing { Rates, Shares }

// A statement for the ruling at `at`, or a correction if that tow `was` billed with other shares.
pub data Entry { at: Size, was: Shares? }

// `rulings` has every tow, billed or new, since any of them can be another's reason.
pub data Bill { rulings: List<Ruling>, entries: List<Entry> }

// Returns an entry for each tow whose shares `now` aren't what they were `before`.
fn changes(before: [Ruling], now: [Ruling]) -> List<Entry> {
  shares_by_id = Map.of(before, ruling => (ruling.callout.id, ruling.shares))
  var entries = List<Entry>()
  for at, ruling in now {
    was = shares_by_id.get(ruling.callout.id)
    if was != ruling.shares { entries.push(Entry { at, was }) }
  }

  entries
}

// Rules on the billed tows alone, and then on all the tows together, and bills the difference.
pub fn bill(billed: [Callout], take new: List<Callout>, rates: Rates) -> Bill {
  var tows = new
  tows.extend(billed)
  rulings = adjudicate(tows, rates)
  entries = changes(adjudicate(billed, rates), rulings)
  Bill { rulings, entries }
}
