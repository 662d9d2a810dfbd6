// The numbers in a rig and in `--peak`. Each is an optional minus, one to nine digits, and
// optionally a point and one to nine more. So it's kept exactly, as a whole number of billionths.

pub const places = 9
pub const billion = 1_000_000_000

// Returns a number in billionths.
pub fn parse(text: [u8]) -> Int? {
  (whole, fraction) = (text.strip_prefix("-") else text).cut('.')
  var size = (try parse_digits(whole)) * billion
  if fraction is some(digits) {
    size += (try parse_digits(digits)) * Int(10).pow(places - digits.size)
  }

  if text.starts_with("-") { -size } else { size }
}

fn parse_digits(digits: [u8]) -> Int? {
  claim if result is some(number) { 1 <= digits.size <= places and 0 <= number < billion }

  if digits.size > places { return none }
  digits.parse_digits(10)
}

// Returns the nearest float.
pub fn to_float(billionths: Int) -> F64 { F64.from_decimal(billionths, -places) }
