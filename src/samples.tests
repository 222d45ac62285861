// The rates, tows and files that many tests start from.
import ./incidents { Breakdown, Callout, Plan }
import ./pricing { Miles, Rates }

pub const rates = Rates { hookup_fee: 65, per_mile: 4.50 }
pub const basic = Plan { name: "Basic", allowance: 5 }
pub const plus = Plan { name: "Plus", allowance: 100 }

// The same rates and plans, as a rates file has them.
pub const rates_text = "hookup fee = 65\nrate per mile = 4.50\nplan Basic = 5\nplan Plus = 100\n"

pub const columns = "id,member,plan,vehicle,fault,time,miles"

pub fn csv_of(rows: [Text]) -> Text { "{columns}\n{rows.join("\n")}\n" }

// One of Ann's tows on the Basic plan, this long after the start of 1970.
pub fn tow(
  id: Str,
  after: Duration,
  miles: Miles,
  vehicle: Str = "V1",
  fault: Str = "belt",
) -> Callout {
  breakdown = Breakdown { vehicle, fault }
  Callout { time: Moment.epoch() + after, id, member: "Ann", plan: basic, breakdown, miles }
}
