// Numbers are kept as text, so that no answer is ever rounded.

pub fn is_digits(text: Str) -> Bool { not text.is_empty() and has_only_digits(text) }

fn has_only_digits(text: Str) -> Bool { text.bytes.all(b => b.is_digit()) }

pub fn without_leading_zeros(digits: Str) -> Str { digits[digits.skip(0, "0")..] }

// Any spelling of zero, such as 0, 00, 0.0 or -0.
pub spec fn is_zero(text: Str) -> Bool {
  (whole, after_point) = text.trim_prefix("-").cut('.')
  digits = whole + (after_point else "")
  digits.size > 0 and every digit in digits { digit == '0' }
}

// What's left of a decimal number without the zeros at either end. Zero isn't negative.
data Digits { is_negative: Bool, whole: Str, fraction: Str }

fn significant(text: Str) -> Digits? {
  (before, after_point) = text.trim_prefix("-").cut('.')
  after = after_point else ""
  if before.is_empty() and after.is_empty() { return none }
  if not (has_only_digits(before) and has_only_digits(after)) { return none }

  whole = without_leading_zeros(before)
  fraction = if after.bytes.find_last_where(b => b != '0') is some(last) {
    after[..=last]
  } else {
    ""
  }

  Digits {
    is_negative: text.starts_with("-") and not (whole.is_empty() and fraction.is_empty()),
    whole,
    fraction,
  }
}

// The shortest spelling of a decimal number, such as 7.5 for 07.50, or none if it isn't one.
pub fn shortest(text: Str) -> Text? {
  claim (result == "0") == is_zero(text)

  Digits { is_negative, whole, fraction } = try significant(text)
  var digits: Text = if whole.is_empty() { "0" } else { whole }
  if not fraction.is_empty() { digits += ".{fraction}" }
  if is_negative { "-" + digits } else { digits }
}

// Whether both are spellings of one number.
pub fn are_equal(a: Str, b: Str) -> Bool {
  significant(a) is some(digits) and significant(b) == digits
}

// Whether a statistics package would take these for one value: the same text, or the same number.
// It knows more spellings of a number than a field does, such as +5 and 5e0.
pub fn read_alike(a: Str, b: Str) -> Bool {
  a == b or (a.to_float() is some(number) and b.to_float() == number)
}

// How many digits are written after the point.
pub fn places(number: Str) -> Size { (number.cut('.').1 else "").size }

test shortest {
  "007"   => "7"
  "000"   => "0"
  "-0.0"  => "0"
  "100"   => "100"
  "07.50" => "7.5"
  "-.5"   => "-0.5"
  ""      => none
  "."     => none
  "-"     => none
  "1e3"   => none
  "1.2.3" => none
  "1,5"   => none
}

test are_equal {
  "7", "07"   => true
  "7.", "7"   => true
  ".5", "0.5" => true
  "0", "-0"   => true
  "7", "-7"   => false
  "7", "70"   => false
  "x0", "y0"  => false
}

test read_alike {
  "NA", "NA"     => true
  "NA", "na"     => false
  "-99", "-99.0" => true
  "+5", "5e0"    => true
  "-0", "0"      => true
  "-99", "99"    => false
  ".", "0"       => false
}
