// Ranges of serial numbers. Within a range the letters stay fixed and the digits count up as one
// number, so KT09A9 is followed by KT10A0.
import ./chars { CharSet }

const max_digits = 18  // The most that always fit in an Int.

pub type Number = Int where 0 <= it < 1_000_000_000_000_000_000

// A serial number with # in place of each digit, such as "KT##A#".
pub type Shape = List<u8> where every c in it { c is '#' | 'A'..='Z' }

pub data Range { shape: Shape, first: Number, last: Number } where first <= last

pub spec fn Range.has_ends(self, first: Str, last: Str) -> Bool {
  is_split(chars.plain(first), @shape, @first) and is_split(chars.plain(last), @shape, @last)
}

// Whether these are the serial number's shape, and its digits read as one number.
spec fn is_split(serial: [u8], shape: [u8], number: Int) -> Bool {
  spelled(shape, number) == serial
    and number == value_of_digits(serial.filter(c => c.is_digit()), 10)
}

// Returns none unless both are serial numbers of the same shape, and they're in order.
pub fn parse_range(first_serial: Str, last_serial: Str) -> Range? {
  claim if result is some(range) { range.has_ends(first_serial, last_serial) }

  (shape, first) = try parse_serial(first_serial)
  (last_shape, last) = try parse_serial(last_serial)
  if shape == last_shape and first <= last { Range { shape, first, last } } else { none }
}

fn parse_serial(text: Str) -> (Shape, Number)? {
  claim if result is some(parts) { is_split(chars.plain(text), parts.0, parts.1) }

  name = try chars.parse_name(text)
  proof spells_back(name.bytes)
  digits = name.bytes.filter(c => c.is_digit())
  if digits.size > max_digits { return none }
  shape = name.bytes.map(c => if c.is_digit() { u8('#') } else { c })
  (try Shape.of(shape), try Number.of(try digits.parse_digits(10)))
}

proof fn spells_back(serial: [u8]) {
  require not serial.has('#')

  claim spelled(
    serial.map(c => if c.is_digit() { u8('#') } else { c }),
    value_of_digits(serial.filter(c => c.is_digit()), 10),
  ) == serial

  if not serial.is_empty() { spells_back(serial[..serial.size - 1]) }
}

// Cuts the range at round numbers, so that within a part, each digit varies whatever the others
// are. For example, 08 to 31 becomes 08 to 09, 10 to 29 and 30 to 31.
pub fn Range.round_parts(self) -> List<Range> {
  var parts = List<Range>(), first = Int(@first)
  while first <= @last {
    remaining = @last - first + 1
    var step = 1
    while step <= remaining / 10 and first % (step * 10) == 0 { step *= 10 }

    size = step * min(remaining / step, 10 - first / step % 10)
    parts.push(Range { shape: @shape, first, last: first + size - 1 })
    first += size
  }

  parts
}

// The serial number that has this shape and these digits.
pub spec fn spelled(shape: [u8], number: Int) -> [u8] {
  claim result.size == shape.size
  claim every index, c in shape {
    if c == '#' { result[index].is_digit() } else { result[index] == c }
  }

  last = shape.last() else return []
  rest = shape[..shape.size - 1]
  if last != '#' { return spelled(rest, number) + [last] }
  spelled(rest, number.floor_div(10)) + [u8('0' + number.floor_mod(10))]
}

// allow(deep-input): it goes one level down for each character of a serial number.
pub fn spell(shape: [u8], number: Number) -> List<u8> {
  claim terminates
  claim result == spelled(shape, number)

  last = shape.last() else return []
  rest = shape[..shape.size - 1]
  if last != '#' { return spell(rest, number) + [last] }
  spell(rest, number / 10) + [u8('0' + number % 10)]
}

// Whether each character of the serial number is in the set for its position.
pub spec fn is_allowed(serial: [u8], allowed: [CharSet]) -> Bool {
  serial.size <= allowed.size and every index, c in serial { allowed[index].has(c) }
}

// Counts the serial numbers whose characters are all allowed, without visiting them.
pub fn Range.count_allowed(self, allowed: [CharSet]) -> Int {
  require allowed.size == @shape.size

  claim result >= 0
  claim (result > 0)
    == any number in @first..=@last { is_allowed(spelled(@shape, number), allowed) }

  proof count_between(@shape, allowed, @first, @last + 1)
  rank(@shape, allowed, @last + 1).below - rank(@shape, allowed, @first).below
}

// Where a number stands among the allowed ones: how many are smaller, and whether it's one itself.
data Rank { below: Int, is_allowed: Bool }

// allow(deep-input): it goes one level down for each character of a serial number.
fn rank(shape: [u8], allowed: [CharSet], number: Int) -> Rank {
  require shape.size <= allowed.size, number >= 0

  claim terminates
  claim result.below == count_below(shape, allowed, number)
  claim result.is_allowed == is_allowed(spelled(shape, number), allowed)

  proof count_by_last_char(shape, allowed, number)
  last = shape.last() else return Rank { below: number, is_allowed: true }
  rest = shape[..shape.size - 1]
  set = allowed[rest.size]
  if last != '#' {
    if not set.has(last) { return Rank { below: 0, is_allowed: false } }
    return rank(rest, allowed, number)
  }

  // A smaller number has either smaller leading digits, or the same ones and a smaller last digit.
  leading = rank(rest, allowed, number / 10)
  digit = number % 10
  with_same_start = if leading.is_allowed { digits_below(set, digit) } else { 0 }
  Rank {
    below: leading.below * digits_below(set, 10) + with_same_start,
    is_allowed: leading.is_allowed and set.has(u8('0' + digit)),
  }
}

fn digits_below(set: CharSet, limit: Int) -> Int {
  require 0 <= limit <= 10

  (set.bits & ((u64(1) << limit) - 1)).count_ones()
}

// ## Why the count is right

spec fn count_below(shape: [u8], allowed: [CharSet], limit: Int) -> Int {
  if limit <= 0 { return 0 }
  count_below(shape, allowed, limit - 1) + Int(is_allowed(spelled(shape, limit - 1), allowed))
}

proof fn allowed_by_last_char(start: [u8], last: u8, allowed: [CharSet]) {
  require start.size < allowed.size

  claim is_allowed(start + [last], allowed)
    == (is_allowed(start, allowed) and allowed[start.size].has(last))
}

proof fn one_more_digit(set: CharSet, digit: Int) {
  require 0 <= digit < 10

  claim digits_below(set, digit + 1) == digits_below(set, digit) + Int(set.has(u8('0' + digit)))
}

proof fn count_by_last_char(shape: [u8], allowed: [CharSet], limit: Int) {
  require shape.size <= allowed.size, limit >= 0

  claim count_below(shape, allowed, limit)
    == if shape.last() is some(last) {
      rest = shape[..shape.size - 1]
      set = allowed[rest.size]
      if last == '#' {
        count_below(rest, allowed, limit / 10) * digits_below(set, 10)
          + if is_allowed(spelled(rest, limit / 10), allowed) {
            digits_below(set, limit % 10)
          } else {
            0
          }
      } else if set.has(last) {
        count_below(rest, allowed, limit)
      } else {
        0
      }
    } else {
      limit
    }

  if limit > 0 {
    count_by_last_char(shape, allowed, limit - 1)
    if shape.last() is some(last) {
      rest = shape[..shape.size - 1]
      digit = (limit - 1) % 10
      one_more_digit(allowed[rest.size], digit)
      allowed_by_last_char(spelled(rest, (limit - 1) / 10), u8('0' + digit), allowed)
      allowed_by_last_char(spelled(rest, limit - 1), last, allowed)
    }
  }
}

proof fn count_between(shape: [u8], allowed: [CharSet], from: Int, to: Int) {
  require 0 <= from <= to

  claim count_below(shape, allowed, to) >= count_below(shape, allowed, from)
  claim (count_below(shape, allowed, to) > count_below(shape, allowed, from))
    == any number in from..to { is_allowed(spelled(shape, number), allowed) }

  if from < to { count_between(shape, allowed, from, to - 1) }
}
