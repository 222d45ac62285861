import ./pricing { Hundredths }

fn miles(text: Str) -> Text {
  amount = read_amount<Hundredths>("miles", text) catch e { return e.message }
  "{amount}"
}

test "amounts are read exactly" {
  expect ["0", "12", "12.5", ".5", "7.", "007.250"].map(text => miles(text))
    == ["0.00", "12.00", "12.50", "0.50", "7.00", "7.25"]
  expect miles("92233720368547758.07") == "92233720368547758.07"
}

test "an amount is never guessed at or rounded" {
  text = each("", ".", "-1", "+1", "1e3", "1,000", "$5", "1.2.3", "NaN", "1 2")
  expect miles(text) == "miles \"{text}\" should be a number such as 12.50, with no sign"
  expect miles("1.005") == `miles "1.005" has more than two decimal places`
  expect miles("92233720368547758.08") == `miles "92233720368547758.08" is too large`
}

test "an amount that only looks right is refused with the code of what can't be seen" {
  text = "1\u{200b}2\u{200e}"
  expect miles(text)
    == "miles \"{text}\" should be a number such as 12.50, with no sign, but it has the invisible character U+200B"
}
