// What the readers of the input files share: amounts, times, line ends and problems.
import time
import unicode

// `line` is none if the problem is with the file as a whole.
pub data Problem { line: Int?, message: Text }

// A file is refused whole, with all the problems that were found in it.
pub data BadFile { problems: List<Problem> }

// The reason that one record is refused.
pub data BadRecord { message: Text }

pub const line_end_advice = "lines should end with LF or CR LF"

const odd_ascii_line_ends = ascii_set("\u{b}\u{c}\r")

// Whether an editor may show a line break inside what the readers take for one line.
pub fn has_odd_line_end(line: Str) -> Bool {
  if line.bytes.find_in(odd_ascii_line_ends) is not none { return true }

  // This runs on every line, and most needn't be decoded.
  not line.is_ascii() and line.chars.any(c => c is '\u{85}' | '\u{2028}' | '\u{2029}')
}

// Names a character as Unicode does, such as U+200E.
pub fn char_code(c: Char) -> Text { "U+{Int(c).hex(4).upper_ascii()}" }

// Ends a message that quotes `text`, if that could look right and still be refused.
pub fn invisible_note(text: Str) -> Text {
  c = text.chars.first_where(c => unicode.is_default_ignorable(c)) else return ""
  ", but it has the invisible character {char_code(c)}"
}

// Reads plain digits with up to two decimal places, or returns none if they're too large to count.
// `label` names the value in a message.
pub fn read_digits<D: Decimal>(label: Str, text: Str) -> D? {
  (whole, after_point) = text.cut('.')
  fraction = after_point else ""
  digits = "{whole}{fraction}"
  if digits.is_empty() or not digits.bytes.all(byte => byte.is_digit()) {
    fail BadRecord {
      message: "{label} \"{text}\" should be a number such as 12.50, with no sign{invisible_note(text)}",
    }
  }

  if fraction.size > 2 and fraction.bytes[2..].any(digit => digit != '0') {
    fail BadRecord { message: "{label} \"{text}\" has more than two decimal places" }
  }

  D.read(text)
}

pub fn read_amount<D: Decimal>(label: Str, text: Str) -> D {
  read_digits<D>(label, text) else fail BadRecord { message: "{label} \"{text}\" is too large" }
}

const minutes_end = "2027-01-04T09:30".size

// Reads any time that `time.parse` does, which may also go straight from its minutes to its offset.
pub fn parse_time(text: Str) -> Moment? {
  claim if time.parse(text) is some(moment) { result == moment }

  if time.parse(text) is some(moment) { return moment }
  if (try text.get(minutes_end)) is not 'Z' | 'z' | '+' | '-' { return none }
  time.parse("{text[..minutes_end]}:00{text[minutes_end..]}")
}
