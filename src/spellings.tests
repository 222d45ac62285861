// Spells one name in the many ways that a clerk or a spreadsheet might. It uses none of the code
// that matches names, so that the two can't share a mistake.
import random { Rng }
import unicode

const spaces: List<Text> = [" ", "  ", "\u{a0}", "\u{2009}", "\u{3000}", " \u{200b} "]

const invisibles: List<Text> = [
  "\u{ad}",
  "\u{200b}",
  "\u{200d}",
  "\u{2060}",
  "\u{fe0f}",
  "\u{feff}",
]

const dashes: List<Text> = [
  "-",
  "--",
  " - ",
  "\u{2011}",
  "\u{2013}",
  "\u{2014}",
  "\u{2212}",
  "\u{ff0d}",
]

const full_stops: List<Text> = [".", "\u{ff0e}", "…"]
const commas: List<Text> = [",", "\u{ff0c}"]

// All that Unicode counts as ending a line.
pub const line_ends: List<Text> = [
  "\n",
  "\r\n",
  "\r",
  "\u{b}",
  "\u{c}",
  "\u{85}",
  "\u{2028}",
  "\u{2029}",
]

// Every character that has this Unicode property.
pub fn chars_with(property: Str) -> List<Char> {
  ranges = unicode.property_ranges(property) else panic("{property} is a Unicode property")
  var chars = List<Char>()
  for range in ranges.chunks(2) {
    for code in range[0]..=range[1] { chars.push(Char.of(u32(code)) else continue) }
  }

  chars
}

fn one_of(choices: [Text], edit rng: Rng) -> Text { choices[rng.below(choices.size)] }

fn sometimes(choices: [Text], edit rng: Rng) -> Text {
  if rng.below(4) == 0 { one_of(choices, edit rng) } else { "" }
}

const narrow = "abcdefghijklmnopqrstuvwxyzABCDEFGHIJKLMNOPQRSTUVWXYZ0123456789./"

const wide = "ａｂｃｄｅｆｇｈｉｊｋｌｍｎｏｐｑｒｓｔｕｖｗｘｙｚ"
  + "ＡＢＣＤＥＦＧＨＩＪＫＬＭＮＯＰＱＲＳＴＵＶＷＸＹＺ０１２３４５６７８９．\u{ff0f}"

fn full_width(c: Char) -> Text {
  at = narrow.char_list().find(c) else panic("{c} is in the list")
  "{wide.char_list()[at]}"
}

fn forms_of(c: Char) -> List<Text> {
  match c {
    ' ' => spaces
    'a'..='z' | 'A'..='Z' => ["{c}".lower_ascii(), "{c}".upper_ascii(), full_width(c)]
    '0'..='9' | '.' | '/' => ["{c}", full_width(c)]
    '\'' => ["'", "‘", "’", "ʼ", "＇"]
    '"' => [`"`, "“", "”", "\u{ff02}"]
    '-' => dashes.filter(dash => dash.char_count() == 1)
    'é' | 'É' => ["é", "É", "e\u{301}", "E\u{301}", "e\u{200b}\u{301}"]
    'ж' | 'Ж' => ["ж", "Ж"]
    'σ' | 'Σ' => ["σ", "ς", "Σ"]
    else => ["{c}"]
  }
}

// Changes the case, the width, the spacing and how accents and punctuation are typed, and adds
// invisible characters.
pub fn respell_name(name: Str, edit rng: Rng) -> Text {
  var spelled = sometimes(spaces, edit rng)
  for c in name.chars {
    spelled.add(sometimes(invisibles, edit rng))
    spelled.add(one_of(forms_of(c), edit rng))
  }

  spelled.add(sometimes(spaces, edit rng))
  spelled + sometimes(invisibles, edit rng)
}

// Also puts these gaps at either end, and between the words, with or without a space.
fn respell_words(words: Str, gaps: [Text], edit rng: Rng) -> Text {
  var spelled = sometimes(gaps, edit rng)
  for c in words.chars {
    spelled.add(if c == ' ' { one_of(gaps, edit rng) + sometimes(gaps, edit rng) } else { "{c}" })
  }

  respell_name(spelled + sometimes(gaps, edit rng), edit rng)
}

pub fn respell_fault(fault: Str, edit rng: Rng) -> Text {
  respell_words(fault, spaces + dashes + full_stops + commas, edit rng)
}

pub fn respell_member(member: Str, edit rng: Rng) -> Text {
  respell_words(member, spaces + full_stops, edit rng)
}

// Also puts spaces, dashes and full stops anywhere.
pub fn respell_plate(plate: Str, edit rng: Rng) -> Text {
  gaps = spaces + dashes + full_stops
  var spelled = sometimes(gaps, edit rng)
  for c in plate.chars { spelled.add("{c}{sometimes(gaps, edit rng)}") }
  respell_name(spelled, edit rng)
}
