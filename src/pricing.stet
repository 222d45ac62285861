// What a tow costs, and how that cost is split between the club and the member.

pub type Hundredths = Decimal(2)
pub type Cents = Decimal(2)

pub type Miles = Hundredths where it >= 0
pub type Dollars = Cents where it >= 0

pub data Rates { hookup_fee: Dollars, per_mile: Dollars }
pub data Shares { cost: Dollars, club: Dollars, member: Dollars }

pub fn miles_text(miles: Miles) -> Text {
  if miles == 1 { "1 mile" } else { "{miles.text().without_trailing_zeros()} miles" }
}

// Whether `cents` is the price of `miles` to the nearest cent, with half a cent rounded up.
pub spec fn is_price_of(cents: Int, miles: Int, rates: Rates) -> Bool {
  cents * 100 - 50 <= miles * rates.per_mile.units < cents * 100 + 50
}

// Returns none if the charge is too large to count in cents.
fn Rates.mileage_charge(self, miles: Miles) -> Dollars? {
  cents = (i128(miles.units) * i128(@per_mile.units) + 50) / 100
  Cents.units(try Int.of(cents))
}

// Returns the hookup fee plus the mileage charge, or none if that's too large to count in cents.
pub fn Rates.cost(self, miles: Miles) -> Dollars? {
  charge = try @mileage_charge(miles)
  Cents.units(try charge.units.checked_add(@hookup_fee.units))
}

// The member pays for the miles that aren't covered, and the club pays the rest. The club's share
// is found by subtraction, since rounding both shares could gain or lose a cent.
pub fn Rates.split(self, miles: Miles, covered: Miles) -> Shares {
  require covered <= miles
  claim result.club + result.member == result.cost
  claim is_price_of(result.cost.units - @hookup_fee.units, miles.units, self)
  claim is_price_of(result.member.units, miles.units - covered.units, self)

  // Rounding never charges a member for a covered tow, or for any of the hookup fee.
  claim if covered == miles { result.member == 0 }
  claim result.club >= @hookup_fee

  cost = @cost(miles) else panic("a tow that can't be priced is refused when it's read")
  member = @mileage_charge(miles - covered) else panic("part of a tow costs no more than all of it")
  Shares { cost, club: cost - member, member }
}
