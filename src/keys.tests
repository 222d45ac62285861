// callouts_file.tests also tries plates and faults in random spellings.
import ./spellings { chars_with }

test "each key ignores what the table in keys.stet says" {
  text = " Aa  b-c.d,e "
  expect id_key(text) == "Aa b-c.d,e"
  expect name_key(text) == "aa b-c.d,e"
  expect member_key(text) == "aa b-c d,e"
  expect fault_key(text) == "aa b c d e"
  expect vehicle_key(text) == "AABCD,E"
}

// The claim that ids differ relies on `id_key`.
test "an id's key ignores what can't be seen, and keeps the rest" {
  for c in chars_with("Default_Ignorable_Code_Point") {
    expect id_key("{c}E{c}\u{301}\u{a0}x-01{c}") == "É x-01"
  }
}

test "names ignore case, spacing and invisible characters" {
  expect name_key(each(" Flat  TIRE", "flat\u{a0}tire", "flat \u{200b} ti\u{ad}re")) == "flat tire"
  expect name_key("E\u{301}clair") == name_key("éclair")
}

test "every dash in Unicode is a hyphen in a plan or a setting, and an ellipsis is three dots" {
  for c in chars_with("Dash") { expect name_key("no{c}start…") == "no-start..." }
}

test "a plate's spelling doesn't make it another vehicle" {
  expect vehicle_key(each("ABC123", "abc 123", "A-B-C\u{a0}123", "ABC\u{2013}123\u{200b}"))
    == "ABC123"
}

test "a minus sign is a dash, and no dash or dot comes between a letter and its accent" {
  expect vehicle_key("ABC\u{2212}123") == "ABC123"
  expect vehicle_key("e{each("-", ".")}\u{301}1") == "É1"
}

test "every space, dash and invisible character in Unicode is ignored in a plate" {
  for c in chars_with(each("White_Space", "Dash", "Default_Ignorable_Code_Point")) {
    expect vehicle_key("{c}A{c}1{c}") == "A1"
  }
}
