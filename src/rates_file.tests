import random
import ./messages { with_line }
import ./spellings { line_ends, respell_name }

fn problems(text: Str) -> List<Text> {
  _ = read_club(text) catch e { return e.problems.map(with_line) }
  []
}

test "rates and plans are read, however they're spaced" {
  club = read_club(
    "\u{feff}# 2027\r\n\r\nPlan  Plus RV=100\r\n Rate Per Mile = 4.5\r\nhookup fee = 65\r\nplan None = 0"
  )
  expect club.rates == Rates { hookup_fee: 65, per_mile: 4.50 }
  expect club.plans.size == 2
  expect club.plans["plus rv"] == Plan { name: "Plus RV", allowance: 100 }
  expect club.plans["none"] == Plan { name: "None", allowance: 0 }
}

test "no price or plan has a default" {
  expect problems("") == [
    "0: hookup fee isn't set",
    "0: rate per mile isn't set",
    "0: there's no plan, such as: plan Basic = 5",
  ]
}

test "every bad line is reported, once" {
  text = """
    hookup fee = -1
    rate per mile = 4.505
    plan Basic = five
    plan BASIC = 6
    rate per mile = 4
    plan = 3
    discount = 3
    plan Plus 100
    """
  expect problems(text) == [
    `1: hookup fee "-1" should be a number such as 12.50, with no sign`,
    `2: rate per mile "4.505" has more than two decimal places`,
    `3: plan Basic "five" should be a number such as 12.50, with no sign`,
    "4: plan BASIC is already set on line 3",
    "5: rate per mile is already set on line 2",
    `6: "plan" isn't hookup fee, rate per mile, longest tow or plan NAME`,
    `7: "discount" isn't hookup fee, rate per mile, longest tow or plan NAME`,
    "8: expected a setting, such as: rate per mile = 4.50",
  ]
}

const settings: List<Text> = ["hookup fee = 65", "rate per mile = 4.50", "plan Basic = 5"]

test "one bad line refuses rates that are otherwise complete, wherever it is" {
  at = each(0..=settings.size)
  var lines = copy settings
  lines.insert(
    at,
    each(
      "plan Plus 9",
      "plan Plus =",
      "plan Plus = 9 # miles",
      "= 9",
      "toll = 9",
      "hookup-fee = 9",
    ),
  )
  found = problems(lines.join("\n"))
  expect found.size == 1 and found[0].starts_with("{at + 1}: ")
}

test "each setting has to be there exactly once" {
  at = each(0..settings.size)
  (name, _) = settings[at].cut_text(" =")
  expect problems("{settings.join("\n")}\n{settings[at]}")
    == ["4: {name} is already set on line {at + 1}"]
  expect problems(settings.filter(line => line != settings[at]).join("\n")) == [problems("")[at]]
}

test "the longest tow is 1000 miles unless it's set" {
  expect read_club(settings.join("\n")).longest_tow == 1000
  miles = each(Miles(0), 300, 300.25, 1200)
  expect read_club("Longest Tow = {miles}\n{settings.join("\n")}").longest_tow == miles
}

test "the longest tow is read like a plan's miles, and can be set only once" {
  expect problems("{settings.join("\n")}\nlongest tow = -1\nLongest Tow = 300") == [
    `4: longest tow "-1" should be a number such as 12.50, with no sign`,
    "5: Longest Tow is already set on line 4",
  ]
  expect problems("{settings.join("\n")}\nlongest tow = 1.005")
    == [`4: longest tow "1.005" has more than two decimal places`]
}

test "a plan's name doesn't carry a direction mark into a statement" {
  club = read_club("{settings.join("\n")}\n\u{200b} plan Gold\u{202e} = 15")
  expect club.plans["gold"].name == "Gold"
}

test "any spelling of the settings gives the same rates and plan" (seed: u32) {
  var rng = random.new(seed)
  names = ["hookup fee", "rate per mile", "plan plus rv-2", "longest tow"]
  club = read_club(names.map(name => "{respell_name(name, edit rng)} = 7").join("\n"))
  expect club.rates == Rates { hookup_fee: 7, per_mile: 7 }
  expect club.longest_tow == 7
  expect club.plans.map((_, plan) => plan.name.lower_ascii()) == ["plus rv-2"]
}

test "a comment that ends in a lone CR doesn't hide a new rate" {
  expect problems("{settings.join("\n")}\n# From March\rrate per mile = 9")
    == ["4: lines should end with LF or CR LF"]
}

test "however a comment ends, the setting after it is read or the rates are refused" {
  club = read_club("{settings.join("\n")}\n# New{each(line_ends)}plan Plus = 9") catch _ { return }
  expect club.plans.has("plus")
}
