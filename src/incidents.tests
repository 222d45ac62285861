import random
import ./samples { basic, plus, rates, tow }

// Gives each callout's id, its incident's first tow and its covered miles.
fn outcome(callouts: [Callout]) -> Text {
  rulings = adjudicate(callouts, rates)
  rulings.map(r => "{r.callout.id}:{rulings[r.first].callout.id}:{r.covered}").join(" ")
}

expect outcome([]) == ""

test "repeats draw on what's left of the allowance" {
  expect outcome([tow("a", 0h, 3), tow("b", 1h, 3), tow("c", 2h, 3)])
    == "a:a:3.00 b:a:2.00 c:a:0.00"
}

test "the window includes its last instant" {
  expect outcome([tow("a", 0h, 9), tow("b", 48h, 9)]) == "a:a:5.00 b:a:0.00"
  expect outcome([tow("a", 0h, 9), tow("b", 48h + 1us, 9)]) == "a:a:5.00 b:b:5.00"
}

test "a repeat doesn't extend the window, and the next incident has a window of its own" {
  expect outcome([tow("a", 0h, 9), tow("b", 40h, 9), tow("c", 50h, 4), tow("d", 98h, 4)])
    == "a:a:5.00 b:a:0.00 c:c:4.00 d:c:1.00"
}

test "another fault or vehicle gets its own allowance, and doesn't end the first incident" {
  callouts = [
    tow("a", 0h, 4),
    tow("b", 1h, 9, fault: "tire"),
    tow("c", 2h, 9, vehicle: "V2"),
    tow("d", 3h, 9),
  ]
  expect outcome(callouts) == "a:a:4.00 b:b:5.00 c:c:5.00 d:a:1.00"
}

test "another member or a better plan doesn't refresh the allowance" {
  repeat = Callout { ..tow("b", 1h, 9), member: "Bob", plan: plus }
  expect outcome([tow("a", 0h, 4), repeat]) == "a:a:4.00 b:a:1.00"
}

test "time decides the order, and ids break a tie" {
  expect outcome([tow("a", 1h, 4), tow("b", 0h, 4)]) == "b:b:4.00 a:b:1.00"
  expect outcome([tow("b", 0h, 2), tow("a", 0h, 4)]) == "a:a:4.00 b:a:1.00"
}

// These have few values, so that tows often tie, repeat and land on the end of a window.
type HalfDays = Int where 0 <= it <= 12
type WholeMiles = Int where 0 <= it <= 7
data Sample { half_days: HalfDays, is_van: Bool, is_tire: Bool, is_plus: Bool, miles: WholeMiles }

fn callouts_of(samples: [Sample]) -> List<Callout> {
  List.filled_by(samples.size, at => {
    sample = samples[at]
    vehicle = if sample.is_van { "van" } else { "car" }
    fault = if sample.is_tire { "tire" } else { "belt" }
    callout = tow(at.zero_pad(6), 12h * sample.half_days, Miles(sample.miles), vehicle, fault)
    Callout { ..callout, plan: if sample.is_plus { plus } else { basic } }
  })
}

// Takes out one whole incident at a time, and hands out its allowance a mile at a time.
fn model_owed(samples: [Sample]) -> List<Int> {
  var owed_cents = List.filled(samples.size, 0)
  var waiting = List.filled_by(samples.size, at => at).sorted_by(at => samples[at].half_days)
  while waiting.size > 0 {
    first = samples[waiting[0]]
    var allowance = if first.is_plus { 100 } else { 5 }, others = List<Int>()
    for at in waiting {
      sample = samples[at]
      is_same = sample.is_van == first.is_van and sample.is_tire == first.is_tire
      if not is_same or sample.half_days > first.half_days + 4 {
        others.push(at)
        continue
      }

      for _ in 0..sample.miles {
        if allowance > 0 { allowance -= 1 } else { owed_cents[at] += 450 }
      }
    }

    waiting = others
  }

  owed_cents
}

test "shuffled callouts are billed as a simple model bills them" (samples: List<Sample>, seed: u8) {
  var callouts = callouts_of(samples), rng = random.new(seed)
  rng.shuffle(edit callouts)
  rulings = adjudicate(callouts, rates).sorted_by(ruling => ruling.callout.id[..])
  expect rulings.map(ruling => ruling.shares.member.units) == model_owed(samples)
}
