// A picture's width or height in pixels, as a Radiance or PFM header gives it.

pub type Length = Int where 1 <= it <= i32.max_value()

pub fn parse_length(digits: [u8]) -> Length? { Length.of(try digits.parse_digits(10)) }
