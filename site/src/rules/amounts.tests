fn read_back(typed: Str) -> Text {
  amount = read_amount(typed) catch e { return e.message }
  plain(amount else return "blank")
}

test "a number is read exactly, and shown without trailing zeros" {
  for (typed, shown) in [
    ("76", "76"), ("76.2000", "76.2"), ("75.7999", "75.7999"), (" 100 ", "100"), ("-0.05", "-0.05"),
    ("-0", "0"), (".5", "0.5"), ("-.5", "-0.5"), ("5.", "5"), ("000076", "76"), (" ", "blank"),
    ("999999.9999", "999999.9999"), ("-999999.9999", "-999999.9999"),
  ] {
    expect read_back(typed) == shown
  }
}

test "anything else is refused with the reason" {
  for typed in ["76,1", "abc", "+5", "1e3", "7 6", "76 mm", "1.2.3", "--5", "5-", "٣"] {
    expect read_back(typed) == "Use only digits, a point and a leading minus, as in -0.05."
  }

  for typed in ["1000000", "0000076", "-1234567.5"] {
    expect read_back(typed) == "Use at most six digits before the point."
  }

  for typed in ["76.12345", "76.20000"] {
    expect read_back(typed) == "Use at most four digits after the point."
  }

  for typed in ["-", ".", "-."] { expect read_back(typed) == "It needs a digit." }
}

type Units = Int where -9_999_999_999 <= it <= 9_999_999_999

test "every number in range reads back as it's shown" (units: Units) {
  expect read_amount(plain(Amount.units(units))) == Amount.units(units)
}
