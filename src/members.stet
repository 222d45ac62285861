// Picks one member's part out of a run. With no name, everyone's tows are shown.
import ./billing { Bill }
import ./incidents { Callout }
import ./input { name_key }

pub type Name = Text where not name_key(it).is_empty(), "can't be blank"

pub data UnknownMember { name: Text }

// Takes the tows so that they're freed here, since there may be as many as the run goes on to bill.
pub fn count_shown(take tows: List<Callout>, name: Name?) -> Size {
  key = name_key(name else return tows.size)
  tows.count(tow => name_key(tow.member) == key)
}

// Every ruling stays, since another member's tow can be the reason for one that's shown.
pub fn shown_part(take bill: Bill, name: Name?) -> Bill {
  given = name else return bill
  key = name_key(given)
  if not bill.rulings.any(ruling => name_key(ruling.callout.member) == key) {
    fail UnknownMember { name: given }
  }

  entries = bill.entries.filter(entry => name_key(bill.rulings[entry.at].callout.member) == key)
  Bill { rulings: take bill.rulings, entries }
}
