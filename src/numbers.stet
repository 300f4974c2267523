// Numbers are kept as text, so that no answer is ever rounded.

pub fn is_digits(text: Str) -> Bool { not text.is_empty() and text.bytes.all(b => b.is_digit()) }

pub fn without_leading_zeros(digits: Str) -> Str { digits[digits.skip(0, "0")..] }

// Any spelling of zero, such as 0, 00, 0.0 or -0.
pub spec fn is_zero(text: Str) -> Bool {
  (whole, after_point) = text.trim_prefix("-").cut('.')
  digits = whole + (after_point else "")
  digits.size > 0 and every digit in digits { digit == '0' }
}

// The shortest spelling of a decimal number, such as 7.5 for 07.50, or none if it isn't one.
pub fn shortest(text: Str) -> Text? {
  claim (result == "0") == is_zero(text)

  (whole, after_point) = text.trim_prefix("-").cut('.')
  fraction = after_point else ""
  if not is_digits(whole + fraction) { return none }

  var digits: Text = without_leading_zeros(whole)
  if digits.is_empty() { digits = "0" }
  if fraction.bytes.find_last_where(b => b != '0') is some(last) {
    digits += ".{fraction[..=last]}"
  }

  if text.starts_with("-") and digits != "0" { "-" + digits } else { digits }
}

// How many digits are written after the point.
pub fn places(number: Str) -> Size { (number.cut('.').1 else "").size }

test shortest {
  "007"   => "7"
  "000"   => "0"
  "-0.0"  => "0"
  "100"   => "100"
  "07.50" => "7.5"
  "-.5"   => "-0.5"
  ""      => none
  "."     => none
  "-"     => none
  "1e3"   => none
  "1.2.3" => none
  "1,5"   => none
}
