import ./painting { degrees_between, toward }

fn names_in(file: [u8]) -> List<Text> { parse(file).map(fixture => fixture.name) }

test "a line is a fixture" {
  [key] = parse("key 30 -45.5 20.000000001 2.5") else panic("there's one line")
  expect key.name == "key" and key.reach == 20_000_000_001 and key.maximum == 2_500_000_000
  expect degrees_between(key.axis, toward(30.0, -45.5)) < 1e-12
}

test "blank lines and comments are skipped, with either line end" {
  end = each("\n", "\r\n")
  lines = ["# a 0 0 0 0", "b\t0  0 \t0 0", "", " \t", " \tB 0 0 0 0\t ", "#", "Wall 0 0 0 0"]
  expect names_in(lines.join(end) + each("", end)) == ["b", "B", "Wall"]
  expect names_in("").is_empty() and names_in(['#', 0xff, '\r', 0]).is_empty()
}

test "each field may be at either end of its range" {
  line = each(
    "- 0 -90 0 0",
    "a -0 -0.0 -0 -0.000000000",
    "abcXYZ-01289 360.000000000 000000090 180 999999999.999999999",
  )
  expect parse(line).size == 1
}

test "a bad line is refused, with its number and the reason" {
  (line, problem) = each(
    ("a 0 0 0", Problem.wrong_fields),
    ("a 0 0 0 0 # note", :wrong_fields),
    (" # note", :wrong_fields),
    ("a 0 0 0\u{c}0", :wrong_fields),
    ("a 0 0 0 0\rb 0 0 0 0", :wrong_fields),
    ("abcdefghijklm 0 0 0 0", :bad_name),
    ("a_b 0 0 0 0", :bad_name),
    ("\u{e9} 0 0 0 0", :bad_name),
    ("wall 0 0 0 0", :reserved_name),
    ("total 0 0 0 0", :reserved_name),
    ("key 0 0 0 0", :repeated_name),
    ("a -0.000000001 0 0 0", :bad_azimuth),
    ("a 360.000000001 0 0 0", :bad_azimuth),
    ("a 0 -90.000000001 0 0", :bad_elevation),
    ("a 0 90.000000001 0 0", :bad_elevation),
    ("a 0 0 -0.000000001 0", :bad_reach),
    ("a 0 0 180.000000001 0", :bad_reach),
    ("a 0 0 0 -0.000000001", :bad_maximum),
  )
  expect parse("# stage\r\n\nkey 1 2 3 4\n{line}\nworse\n") fails e
    and e == BadLine { number: 4, problem }
}

test "a number has just one form" {
  number = each("+1", "--1", "-", ".5", "5.", "1.2.3", "1.-2", "1e2", "1_0", "0x1", "1,5", "nan")
  expect parse("a 0 {number} 0 0") fails BadLine { number: 1, problem: :bad_number }
  expect parse("a 0 0 0 {each("0000000001", "0.0000000010")}") fails BadLine {
    number: 1,
    problem: :bad_number,
  }
}

test "a CR by itself and a byte order mark are refused" {
  expect parse(each("a 0 0 0 0\r", "a 0 0 0 0\r\r\n", "\r", "\u{feff}# stage\n")) fails BadLine {
    number: 1,
    ..,
  }
}

fn maximum_of(number: Str, exponent: i8) -> Int {
  parse("a 0 0 0 {number}")[0].maximum_in(exponent)
}

test "a maximum is rounded down to whole units, exactly" {
  expect maximum_of("1.13", -7) == 11_300_000  // Floats would give 11,299,999.
  expect maximum_of("200000000.9", 0) == 200_000_000
  expect maximum_of("999999999.999999999", -9) == 999_999_999_999_999_999
  expect maximum_of("0.000000001", -27) == 1_000_000_000_000_000_000
  expect maximum_of("999999999.999999999", 8) == 9
  expect maximum_of("999999999.999999999", each(9, 10, 127)) == 0
  expect maximum_of("0.000000001", each(-28, -128)) == Int.max_value()
  expect maximum_of("0", each(-128, 0, 127)) == 0
}
