// Picks one member's part out of a run.
import ./billing { Bill }
import ./incidents { Callout }
import ./input { name_key }

pub type Name = Text where not name_key(it).is_empty(), "can't be blank"

// A name, in the form that's compared. Two people with one name are one Member.
pub type Member { key: Text }

pub fn Member.new(name: Str) -> Member { Member { key: name_key(name) } }

fn Member.called_for(self, tow: Callout) -> Bool { name_key(tow.member) == @key }

// Whether any of the run's tows is theirs, even one that it doesn't bill.
pub fn Member.is_in(self, bill: Bill) -> Bool {
  bill.rulings.any(ruling => @called_for(ruling.callout))
}

// Every ruling stays, since another member's tow can be the reason for one of theirs.
pub fn Member.part_of(self, take bill: Bill) -> Bill {
  entries = bill.entries.filter(entry => @called_for(bill.rulings[entry.at].callout))
  Bill { rulings: take bill.rulings, entries }
}

pub fn Member.count_in(self, tows: [Callout]) -> Size { tows.count(tow => @called_for(tow)) }
