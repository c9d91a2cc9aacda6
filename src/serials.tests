import ./reading

fn count(first: Str, last: Str, notation: Str) -> Int {
  range = parse_range(first, last) else panic("bad range")
  label = reading.parse(notation) else panic("bad notation")
  range.count_allowed(label.head.map(mark => mark.possible_chars()))
}

test "both ends of a range are in it" {
  expect count("K0123", "K0456", each("K0123", "K0456")) == 1
  expect count("K0123", "K0456", each("K0122", "K0457", "J0200")) == 0
  expect count("K0123", "K0456", "?????") == 334
}

expect count("kt-09a9", "KT10A1", "KT??A?") == 3
expect count("0".repeat(18), "9".repeat(18), "?".repeat(17) + "7") == 100_000_000_000_000_000

test "a range needs two serial numbers of one shape, in order" {
  expect parse_range("K10", each("K09", "J20", "K100", "1K0", "K1?", "K1#", "")) is none
  expect parse_range("KT", "KT") is none
  expect parse_range("0".repeat(19), "0".repeat(19)) is none
}

fn parts_of(first: Str, last: Str) -> Text {
  range = parse_range(first, last) else panic("bad range")
  range.round_parts().map(part => "{part.first}-{part.last}").join(" ")
}

expect parts_of("088", "312") == "88-89 90-99 100-299 300-309 310-312"
expect parts_of("0".repeat(18), "9".repeat(18)) == "0-{"9".repeat(18)}"

type ThreeDigits = Int where 0 <= it <= 999

test "a count agrees with trying each number" (a: ThreeDigits, b: ThreeDigits, left_out: [u16; 3]) {
  range = Range { shape: copy "###".bytes, first: min(a, b), last: max(a, b) }
  allowed = left_out.map(bits => CharSet { bits: ~bits })
  var expected = 0
  for number in range.first..=range.last {
    serial = number.zero_pad(3)
    if every index in 0..3 { allowed[index].has(serial[index]) } { expected += 1 }
  }

  expect range.count_allowed(allowed) == expected
}

// The lookahead relies on this, and the catalogs that are drawn for it have at most five digits.
test "round parts fill the range, and each has every combination of its digits" (
  a: Number,
  b: Number,
) {
  range = Range { shape: copy "#".repeat(18).bytes, first: min(a, b), last: max(a, b) }
  var next = Int(range.first)
  for part in range.round_parts() {
    (first, last) = (part.first.zero_pad(18), part.last.zero_pad(18))
    var combinations = 1
    for index in 0..18 {
      expect first[index] <= last[index]
      combinations *= Int(last[index] - first[index]) + 1
    }

    expect part.first == next and part.last - part.first + 1 == combinations
    next = part.last + 1
  }

  expect next == range.last + 1
}
