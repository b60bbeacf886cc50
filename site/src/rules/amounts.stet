// The numbers in readings and limits, which are exact.
import unicode
import ./problem { Problem }

pub type Amount = Decimal(4)

pub fn plain(amount: Amount) -> Text { amount.text().without_trailing_zeros() }

spec fn are_digits(text: Str, most: Int) -> Bool {
  text.size <= most and every byte in text.bytes { '0' <= byte <= '9' }
}

// An optional minus, up to six digits before the point, and up to four after it.
spec fn is_well_formed(text: Str) -> Bool {
  (whole, places) = (text.strip_prefix("-") else text).cut('.')
  are_digits(whole, 6) and are_digits(places else "", 4)
}

// Returns none for a blank field, and fails with the reason for anything that isn't an Amount.
pub fn read_amount(typed: Str) -> Amount? {
  spec entered = unicode.trim(typed)
  claim succeeds
    == (entered.is_empty() or (is_well_formed(entered) and Amount.read(entered) is not none))
  claim if succeeds {
    result == if entered.is_empty() { none } else { Amount.read(entered) }
  }

  text = unicode.trim(typed)
  if text.is_empty() { return none }
  (whole, rest) = (text.strip_prefix("-") else text).cut('.')
  places = rest else ""
  if not (has_only_digits(whole) and has_only_digits(places)) {
    fail Problem { message: "Use only digits, a point and a leading minus, as in -0.05." }
  }

  if whole.size > 6 {
    fail Problem { message: "Use at most six digits before the point." }
  }

  if places.size > 4 {
    fail Problem { message: "Use at most four digits after the point." }
  }

  Amount.read(text) else fail Problem { message: "It needs a digit." }
}

fn has_only_digits(text: Str) -> Bool { text.bytes.all(byte => byte.is_digit()) }
