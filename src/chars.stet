// The characters that serial numbers and model names are made of.
import bytes { Bytes }

pub const alphabet = "0123456789ABCDEFGHIJKLMNOPQRSTUVWXYZ"

// The most letters and digits in a serial number or a model name.
pub const max_size = 32

pub type Symbol = u8 where it is '0'..='9' | 'A'..='Z'

// A serial number or a model, in upper case and without its separators.
pub type Name = Text where every c in it.bytes { c is '0'..='9' | 'A'..='Z' }

pub fn is_separator(c: u8) -> Bool { c is ' ' | '-' | '/' | '.' }

// The text in upper case, and without its separators.
pub spec fn plain(text: Str) -> [u8] {
  text.upper_ascii().bytes.filter(c => c is not ' ' | '-' | '/' | '.')
}

// Reads a whole serial number or model name. Case and separators mean nothing, so "kt-24 01" is the
// same as "KT2401".
pub fn parse_name(text: Str) -> Name? {
  claim if result is some(parsed) { parsed == plain(text) }

  name = text.upper_ascii().bytes.filter(c => not is_separator(c))
  if 1 <= name.size <= max_size { Name.of(try name.into_text()) } else { none }
}

// Bit 0 stands for '0', and the others follow in ASCII order, up to 'Z'.
pub data CharSet { bits: u64 }

pub fn CharSet.has(self, c: u8) -> Bool { '0' <= c <= 'Z' and ((@bits >> (c - '0')) & 1) == 1 }

pub fn CharSet.empty() -> CharSet { CharSet { bits: 0 } }

pub fn CharSet.everything() -> CharSet { CharSet { bits: u64.max_value() } }

pub fn CharSet.only(symbol: Symbol) -> CharSet {
  claim every c: u8 { result.has(c) == (c == symbol) }

  CharSet { bits: u64(1) << (symbol - '0') }
}

// Includes both ends. Returns none unless they're two digits or two letters, in order.
pub fn CharSet.span(first: Symbol, last: Symbol) -> CharSet? {
  claim (result is not none) == ('0' <= first <= last <= '9' or 'A' <= first <= last <= 'Z')
  claim if result is some(spanned) {
    every c: u8 { spanned.has(c) == (first <= c <= last) }
  }

  if first > last or first.is_digit() != last.is_digit() { return none }
  var set = CharSet.empty()
  for c in first..=last { set = set.union(CharSet.only(c)) }

  set
}

pub fn CharSet.union(self, other: CharSet) -> CharSet {
  claim every c: u8 { result.has(c) == (@has(c) or other.has(c)) }

  CharSet { bits: @bits | other.bits }
}

pub fn CharSet.intersection(self, other: CharSet) -> CharSet {
  claim every c: u8 { result.has(c) == (@has(c) and other.has(c)) }

  CharSet { bits: @bits & other.bits }
}

// Callers say "oh" for zero, and a worn 1 looks like an I. The letters stay in the set, since a
// serial number or a model may really have them.
pub fn CharSet.with_lookalike_digits(self) -> CharSet {
  claim every c: u8 {
    result.has(c) == (@has(c) or (c == '0' and @has('O')) or (c == '1' and @has('I')))
  }

  var set = self
  if @has('O') { set = set.union(CharSet.only('0')) }
  if @has('I') { set = set.union(CharSet.only('1')) }
  set
}

pub CharSet is Bytes

// Letters have a slash between them, as they must when they're typed in brackets.
pub CharSet is Shown {
  fn text(self) -> Text {
    symbols = alphabet.bytes.filter(c => @has(c))
    letters = symbols.filter(c => c.is_letter()).map(c => "{Char(c)}")
    symbols.filter(c => c.is_digit()).utf8_lossy() + letters.join("/")
  }
}
