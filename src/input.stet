// What the two input files have in common: amounts, names and the way that problems are reported.
import unicode

// `line` is none if the problem is with the file as a whole.
pub data Problem { line: Int?, message: Text }

// A file is refused whole, with all the problems that were found in it.
pub data BadFile { problems: List<Problem> }

// The reason that one record is refused.
pub data BadRecord { message: Text }

// Reads plain digits with up to two decimal places. `label` names the value in a message.
pub fn read_amount<D: Decimal>(label: Str, text: Str) -> D {
  (whole, after_point) = text.cut('.')
  fraction = after_point else ""
  digits = "{whole}{fraction}"
  if digits.is_empty() or not digits.bytes.all(byte => byte.is_digit()) {
    fail BadRecord { message: "{label} \"{text}\" should be a number such as 12.50, with no sign" }
  }

  if fraction.size > 2 and fraction.bytes[2..].any(digit => digit != '0') {
    fail BadRecord { message: "{label} \"{text}\" has more than two decimal places" }
  }

  D.read(text) else fail BadRecord { message: "{label} \"{text}\" is too large" }
}

// The form in which plans and faults are compared, so that case, spacing and invisible characters
// don't make two names of one.
pub fn name_key(name: Str) -> Text {
  var visible = ""
  for c in name.chars {
    if not unicode.is_default_ignorable(c) { visible.push_char(c) }
  }

  unicode.name_key(unicode.words(visible).join(" "))
}
