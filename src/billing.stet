// Decides what a run bills, given the tows that earlier runs have billed.
import ./incidents { Callout, Ruling, adjudicate }
import ./pricing { Rates, Shares }

// Something to print for the ruling at `at`.
pub data Entry { at: Size }

// `rulings` has every tow, billed or new, since any of them can be another's reason.
pub data Bill { rulings: List<Ruling>, entries: List<Entry> }

// Rules on all the tows together, and returns an entry for each new one, in time order.
pub fn bill(billed: [Callout], take new: List<Callout>, rates: Rates) -> Bill {
  billed_ids = Set.of(billed.map(callout => callout.id))
  new.extend(billed)
  rulings = adjudicate(new, rates)
  var entries = List<Entry>()
  for at, ruling in rulings {
    if not billed_ids.has(ruling.callout.id) { entries.push(Entry { at }) }
  }

  Bill { rulings, entries }
}
