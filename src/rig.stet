// A stage's fixtures, read from a file with a line for each, such as `key 30 45.5 20 2.5`.
//
// The fields are a name, an azimuth, an elevation, a reach and a maximum.
import ./fixed_point { billion, places }
import ./sphere { Direction }

const max_name_size = 12

// The reach is in billionths of a degree, and the maximum in billionths of a pixel value times a
// steradian.
pub data Fixture { name: Text, axis: Direction, reach: Int, maximum: Int } where maximum >= 0

pub table Problem | message: LogLine {
  wrong_fields    | "expected a name, an azimuth, an elevation, a reach and a maximum"
  bad_name        | "a name has 1 to 12 ASCII letters, digits or hyphens"
  reserved_name   | "a fixture can't be named wall or total"
  repeated_name   | "an earlier fixture has this name"
  bad_azimuth     | "the azimuth has to be a number from 0 to 360"
  bad_elevation   | "the elevation has to be a number from -90 to 90"
  bad_reach       | "the reach has to be a number from 0 to 180"
  bad_maximum     | "the maximum has to be a number that's 0 or more"
  bad_number      | "a number has an optional minus, 1 to 9 digits, and optionally a point and 1 to 9 more"
}

// Lines are counted from 1.
pub data BadLine { number: Int, problem: Problem }

BadLine is Shown {
  fn text(self) -> LogLine { "line {@number}: {@problem.message}" }
}

const blank = ascii_set(" \t")

pub fn parse(file: [u8]) -> List<Fixture> fails BadLine {
  claim never panics

  var fixtures = List<Fixture>(), names = Set<Text>()
  pieces = file.split('\n').list()
  for i, piece in pieces {
    // No LF follows the last piece, so a CR there doesn't end a line.
    line = if i == pieces.size - 1 { piece } else { piece.strip_suffix("\r") else piece }
    if line.starts_with("#") or line.all(byte => blank.has(byte)) { continue }
    fixture = parse_fixture(line) catch problem { fail BadLine { number: i + 1, problem } }
    if names.has(fixture.name) { fail BadLine { number: i + 1, problem: :repeated_name } }
    names.add(fixture.name)
    fixtures.push(fixture)
  }

  fixtures
}

fn parse_fixture(line: [u8]) -> Fixture fails Problem {
  fields = line.split_where(byte => blank.has(byte)).filter(field => not field.is_empty())
  if fields.size != 5 { fail :wrong_fields }
  name = parse_name(fields[0])
  (azimuth, elevation) = (parse_number(fields[1]), parse_number(fields[2]))
  (reach, maximum) = (parse_number(fields[3]), parse_number(fields[4]))
  if not (0 <= azimuth <= 360 * billion) { fail :bad_azimuth }
  if not (-90 * billion <= elevation <= 90 * billion) { fail :bad_elevation }
  if not (0 <= reach <= 180 * billion) { fail :bad_reach }
  if maximum < 0 { fail :bad_maximum }
  Fixture { name, axis: sphere.direction(radians(azimuth), radians(elevation)), reach, maximum }
}

const name_bytes = ascii_set_where(c => c is 'a'..='z' | 'A'..='Z' | '0'..='9' | '-')

fn parse_name(field: [u8]) -> Text fails Problem {
  if field.size > max_name_size or not field.all(byte => name_bytes.has(byte)) { fail :bad_name }
  name = field.utf8_lossy()
  if name == "wall" or name == "total" { fail :reserved_name }
  name
}

fn parse_number(field: [u8]) -> Int fails Problem { fixed_point.parse(field) else fail :bad_number }

fn radians(billionths: Int) -> F64 { fixed_point.to_float(billionths).to_radians() }

// Returns the maximum in whole units of 10 ^ exponent, rounded down. In a tiny unit that can be
// more than an Int holds, and then it's the largest Int. A preset's light has 32 bits, so either
// would hold all of it at a level of 0.00%.
pub fn Fixture.maximum_in(self, exponent: i8) -> Int {
  claim never panics
  claim result >= 0
  claim if exponent <= -9 {
    result == min(@maximum * pow10(-9 - exponent), Int.max_value())
  } else {
    result == @maximum / pow10(exponent + 9)
  }

  shift = Int(exponent) + places
  if shift >= 0 {
    unit = Int(10).checked_pow(shift) else return 0
    @maximum / unit
  } else {
    @maximum.saturating_mul(Int(10).checked_pow(-shift) else Int.max_value())
  }
}
