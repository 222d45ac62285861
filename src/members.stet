// Picks one member's part out of a run. With no name, everyone's tows are shown.
import ./billing { Bill, Entry }
import ./incidents { Callout }
import ./keys { member_key }

pub type Name = Text where not member_key(it).is_empty(), "can't be blank"

pub data UnknownMember { name: Text }

// A tow is a member's if its whole name matches theirs.
pub spec fn is_shown(tow: Callout, name: Name?) -> Bool {
  given = name else return true
  member_key(tow.member) returns _
    and member_key(given) returns _
    and member_key(tow.member) == member_key(given)
}

spec fn is_shown_entry(entry: Entry, bill: Bill, name: Name?) -> Bool {
  name is none or (bill.rulings.get(entry.at) is some(ruling) and is_shown(ruling.callout, name))
}

// Takes the tows so that they're freed here, since there may be as many as the run goes on to bill.
pub fn count_shown(take tows: List<Callout>, name: Name?) -> Size {
  claim result == (old tows).count(tow => is_shown(tow, name))

  key = member_key(name else return tows.size)
  tows.count(tow => member_key(tow.member) == key)
}

// Every ruling stays, since another member's tow can be the reason for one that's shown.
pub fn shown_part(take bill: Bill, name: Name?) -> Bill {
  spec whole = old bill
  claim succeeds == (name is none or any ruling in whole.rulings { is_shown(ruling.callout, name) })
  claim if succeeds { result.rulings == whole.rulings }
  claim if succeeds {
    result.entries == whole.entries.filter(entry => is_shown_entry(entry, whole, name))
  }

  // Nobody is shown another member's bill, and none of their own is left out.
  claim if succeeds and name is some(asked) {
    every entry in result.entries {
      member_key(result.rulings[entry.at].callout.member) == member_key(asked)
    }
  }

  claim if succeeds {
    every entry in whole.entries {
      if is_shown_entry(entry, whole, name) { result.entries.has(entry) }
    }
  }

  claim if name is none { succeeds and result == whole }

  given = name else return bill
  key = member_key(given)
  if not bill.rulings.any(ruling => member_key(ruling.callout.member) == key) {
    fail UnknownMember { name: given }
  }

  entries = bill.entries.filter(entry => member_key(bill.rulings[entry.at].callout.member) == key)
  Bill { rulings: take bill.rulings, entries }
}
