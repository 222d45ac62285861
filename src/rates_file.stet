// Reads the club's rates and plans, which are written like this:
//
//     # A comment
//     hookup fee = 65.00
//     rate per mile = 4.50
//     plan Basic = 5
//     longest tow = 300
import unicode
import ./incidents { Plan }
import ./input { BadFile, BadRecord, Problem, has_odd_line_end, line_end_advice, read_amount }
import ./keys { name_key, plain_form }
import ./pricing { Cents, Dollars, Hundredths, Miles, Rates }

// `plans` is keyed by `name_key`.
pub data Club { rates: Rates, plans: Map<Text, Plan>, longest_tow: Miles }

const hookup_fee = "hookup fee"
const per_mile = "rate per mile"
const longest_tow = "longest tow"

const default_longest_tow: Miles = 1000

// What has been read so far. `lines` has each setting that was named, even with a bad value.
type Draft {
  lines: Map<Text, Int> = Map(),
  prices: Map<Text, Dollars> = Map(),
  plans: Map<Text, Plan> = Map(),
  longest_tow: Miles = default_longest_tow,
}

fn Draft.add(edit self, line: Str, line_number: Int) {
  (left, some(right)) = line.cut('=')
    else fail BadRecord { message: "expected a setting, such as: rate per mile = 4.50" }

  name = unicode.trim(left)
  value = unicode.trim(right)
  key = name_key(name)
  if @lines.get(key) is some(earlier) {
    fail BadRecord { message: "{name} is already set on line {earlier}" }
  }

  @lines[key] = line_number
  if key == hookup_fee or key == per_mile {
    @prices[key] = read_amount<Cents>(name, value)
  } else if key == longest_tow {
    @longest_tow = read_amount<Hundredths>(name, value)
  } else if key.strip_prefix("plan ") is some(plan_key) {
    plan_name = unicode.words(plain_form(name))[1..].join(" ")
    @plans[plan_key] = Plan { name: plan_name, allowance: read_amount<Hundredths>(name, value) }
  } else {
    fail BadRecord {
      message: "\"{name}\" isn't {hookup_fee}, {per_mile}, {longest_tow} or plan NAME",
    }
  }
}

pub fn read_club(text: Str) -> Club {
  var draft = Draft {}, problems = List<Problem>()
  for index, raw_line in text.trim_prefix("\u{feff}").lines() {
    line = unicode.trim(raw_line)
    if has_odd_line_end(line) {
      problems.push(Problem { line: index + 1, message: line_end_advice })
      continue
    }

    if line.is_empty() or line.starts_with("#") { continue }
    draft.add(line, index + 1) catch e {
      problems.push(Problem { line: index + 1, message: e.message })
    }
  }

  for name in [hookup_fee, per_mile] {
    if not draft.lines.has(name) {
      problems.push(Problem { line: none, message: "{name} isn't set" })
    }
  }

  if not draft.lines.any((key, _) => key.starts_with("plan ")) {
    problems.push(Problem { line: none, message: "there's no plan, such as: plan Basic = 5" })
  }

  if not problems.is_empty() { fail BadFile { problems } }
  rates = Rates { hookup_fee: draft.prices[hookup_fee], per_mile: draft.prices[per_mile] }
  Club { rates, plans: draft.plans, longest_tow: draft.longest_tow }
}
