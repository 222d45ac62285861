// Says when two spellings are the same: they are if they have the same key. Every key starts from
// the plain form, and none of them can refuse its text.
//
//     Key          Case     Spaces    Dashes   Full stops  Commas
//     id_key       counts   count     count    count       count
//     name_key     ignored  count     count    count       count
//     member_key   ignored  count     count    a space     count
//     fault_key    ignored  count     a space  a space     a space
//     vehicle_key  ignored  ignored   ignored  ignored     count
//
// Where spaces count, several in a row are one, and those at either end are dropped.
import unicode

pub fn id_key(id: Str) -> Text { unicode.nfc(plain_form(id)) }

// This is for plans, headings and settings.
pub fn name_key(name: Str) -> Text { unicode.name_key(plain_form(name)) }

// Only `--member` uses this. A copy of a row has to have its member letter for letter.
pub fn member_key(name: Str) -> Text {
  unicode.name_key(plain_form(name).replace(".", " ").words().list().join(" "))
}

// These are matched in the plain form, where each stands for all the ways of typing it.
const fault_gaps = ascii_set(" -.,")
const plate_gaps = ascii_set(" -.")

// Statements show this key, which is in lower case.
pub fn fault_key(text: Str) -> Text {
  plain = plain_form(text)
  unicode.name_key(plain.split_in(fault_gaps).filter(word => not word.is_empty()).join(" "))
}

// Statements show this key, which is in capitals.
pub fn vehicle_key(text: Str) -> Text {
  unicode.upper(unicode.name_key(plain_form(text).split_in(plate_gaps).join("")))
}

// Undoes what keyboards, autocorrect and pasting do to a name, so that they don't make two of one.
pub fn plain_form(name: Str) -> Text {
  var plain = ""
  for c in name.chars {
    match c {
      ' '..='~' => plain.push(u8(Int(c)))  // These are plain already, and need no lookup.
      '‘' | '’' | 'ʼ' => plain.push('\'')
      '“' | '”' => plain.push('"')
      '…' => plain.add("...")
      '\u{ff01}'..='\u{ff5e}' => plain.push(u8(Int(c) - full_width_offset))
      _ if is_dash(c) => plain.push('-')
      _ if unicode.is_default_ignorable(c) => {}
      else => plain.push_char(c)
    }
  }

  unicode.words(plain).join(" ")
}

// Unicode files four of its dashes under other categories: the swung dash and three minus signs.
fn is_dash(c: Char) -> Bool {
  unicode.category(c) is :dash_punctuation or c is '\u{2053}' | '\u{207b}' | '\u{208b}' | '\u{2212}'
}

// Unicode's full-width forms are in the same order as ASCII.
const full_width_offset = Int('\u{ff01}') - Int('!')
