// What can be read of a serial number or a model name, in the operator's notation:
//
//     7      a character that's clear          (7)   a doubtful guess
//     [38]   one of these, for certain         ?     one character that can't be read
//     [2-5]  the same as [2345]                *     a missing stretch of any length, at most once
//     [B/D]  B or D. Letters need the slash, so that a word such as [worn] is refused
//
// A mark keeps the letter that was typed, though an O allows a 0 too, and an I allows a 1.
import bytes { Bytes }
import ./chars { CharSet, Symbol }
import ./grammar { all_mean, is_in_place, is_mark, pieces, significant_at, stands_for }

pub type Mark = clear(Symbol) | one_of(CharSet) | doubtful(Symbol) | unreadable

pub spec fn Mark.allows(self, c: u8) -> Bool {
  @allows_as_typed(c)
    or (c == '0' and @allows_as_typed('O'))
    or (c == '1' and @allows_as_typed('I'))
}

spec fn Mark.allows_as_typed(self, c: u8) -> Bool {
  match self {
    :clear(symbol) => c == symbol
    :one_of(set) => set.has(c)
    :doubtful(_) | :unreadable => true
  }
}

// Whether this is the `exact` mark, except that it may have O for a zero and I for a one.
pub spec fn Mark.is_said_for(self, exact: Mark) -> Bool {
  match (self, exact) {
    (:clear(said), :clear(c)) | (:doubtful(said), :doubtful(c)) =>
      said == c or (said == 'O' and c == '0') or (said == 'I' and c == '1')
    (:one_of(said), :one_of(set)) => every c: u8 {
      if set.has(c) {
        said.has(c) or (said.has('O') and c == '0') or (said.has('I') and c == '1')
      }
    }
    else => self == exact
  }
}

pub fn Mark.possible_chars(self) -> CharSet {
  claim every c: Symbol { result.has(c) == @allows(c) }

  match self {
    :clear(symbol) => CharSet.only(symbol).with_lookalike_digits()
    :one_of(set) => set.with_lookalike_digits()
    // A guess rules nothing out, since a wrong one could clear a recalled appliance.
    :doubtful(_) | :unreadable => CharSet.everything()
  }
}

pub Mark is Bytes

pub Mark is Shown {
  fn text(self) -> Text {
    match self {
      :clear(symbol) => "{Char(symbol)}"
      :one_of(set) => "[{set}]"
      :doubtful(symbol) => "({Char(symbol)})"
      :unreadable => "?"
    }
  }
}

// If the label is torn, `head` is before the missing stretch and `tail` is after it.
pub data Reading { head: List<Mark>, is_torn: Bool, tail: List<Mark> }
  where is_torn or tail.is_empty()

// What a reading means: its head is at the start of the text, its tail is at the end, and only a
// torn label has anything between them.
pub spec fn Reading.describes(self, text: [u8]) -> Bool {
  tail_start = text.size - @tail.size
  (tail_start == @head.size or (@is_torn and tail_start > @head.size))
    and every index, mark in @head { mark.allows(text[index]) }
    and every index, mark in @tail { mark.allows(text[tail_start + index]) }
}

pub spec fn Reading.is_said_for(self, exact: Reading) -> Bool {
  @is_torn == exact.is_torn and are_said_for(@head, exact.head) and are_said_for(@tail, exact.tail)
}

spec fn are_said_for(said: [Mark], exact: [Mark]) -> Bool {
  said.size == exact.size and every at, mark in said { mark.is_said_for(exact[at]) }
}

pub fn Reading.fits_size(self, size: Size) -> Bool {
  if @is_torn { size >= @head.size + @tail.size } else { size == @head.size }
}

// The mark that falls on this index of a text with `size` characters.
pub fn Reading.mark_at(self, index: Size, size: Size) -> Mark {
  @head.get(index) else @tail.get(index + @tail.size - size) else :unreadable
}

pub fn Reading.matches(self, text: [u8]) -> Bool {
  claim if every c in text { c is '0'..='9' | 'A'..='Z' } { result == @describes(text) }

  @fits_size(text.size)
    and every index, c in text { @mark_at(index, text.size).possible_chars().has(c) }
}

pub Reading is Bytes

pub Reading is Shown {
  fn text(self) -> Text {
    "{spell(@head)}{if @is_torn { "*" } else { "" }}{spell(@tail)}"
  }
}

fn spell(marks: [Mark]) -> Text { marks.map(mark => "{mark}").join("") }

pub fn parse(text: Str) -> Reading? {
  claim (result is not none) == grammar.is_reading(text)
  claim if result is some(label) { grammar.reads_as(text, label) }

  notation = normalize(text)
  if notation.is_empty() { return none }
  (before, after) = notation.cut('*')
  head = try parse_marks(before)
  tail = try parse_marks(after else [])
  if head.size + tail.size > chars.max_size { return none }
  Reading { head, is_torn: after is not none, tail }
}

pub fn is_question_mark(text: Str) -> Bool { normalize(text) == "?" }

// Case and spaces mean nothing. Nor do the other separators, except inside brackets.
fn normalize(text: Str) -> List<u8> {
  claim result == grammar.significant(text)

  var notation = List<u8>(), is_in_brackets = false
  for at, c in text.upper_ascii().bytes {
    invariant is_in_brackets == grammar.is_in_brackets(text, at)

    if c is '[' | ']' { is_in_brackets = c == '[' }
    is_ignored = if is_in_brackets { c == ' ' } else { chars.is_separator(c) }
    if not is_ignored { notation.push(c) }
  }

  notation
}

fn parse_marks(notation: [u8]) -> List<Mark>? {
  claim (result is not none) == every piece in pieces(notation) { is_mark(piece) }
  claim if result is some(parsed) { all_mean(pieces(notation), parsed) }

  var marks = List<Mark>(), at = 0
  while at < notation.size {
    (mark, size) = try first_mark(notation[at..])
    marks.push(mark)
    at += size
  }

  marks
}

// Also returns how many bytes the mark takes.
fn first_mark(notation: [u8]) -> (Mark, Size)? {
  claim (result is not none) == (pieces(notation).first() is some(piece) and is_mark(piece))
  claim if result is some((mark, size)) {
    size <= notation.size
      and grammar.means(notation[..size], mark)
      and pieces(notation) == [copy notation[..size]] + pieces(notation[size..])
  }

  match notation {
    [] => none
    ['?', ..] => (:unreadable, 1)
    ['(', guess, ')', ..] => (:doubtful(try Symbol.of(guess)), 3)
    ['[', ..] => {
      end = try notation.find(']')
      (:one_of(try parse_set(notation[1..end])), end + 1)
    }
    [c, ..] => (:clear(try Symbol.of(c)), 1)
  }
}

// Reads what's between a pair of brackets.
fn parse_set(listed: [u8]) -> CharSet? {
  claim (result is not none) == grammar.is_listing(listed)
  claim if result is some(kept) {
    every c: Symbol { kept.has(c) == grammar.lists(listed, c) }
  }

  if has_letters_in_a_row(listed) { return none }
  var set = CharSet.empty(), at = 0
  while at < listed.size {
    invariant listed.get(at) == '-' or every index in 0..at { is_in_place(listed, index) }
    invariant if listed.get(at) == '-' { not grammar.is_listing(listed) }
    invariant set == CharSet.empty() or any c in listed { c is '0'..='9' | 'A'..='Z' }
    invariant every c: Symbol {
      set.has(c) == any index in 0..at { stands_for(listed, index, c) }
    }

    (named, size) = match listed[at..] {
      ['/', ..] => (CharSet.empty(), 1)
      [first, '-', last, ..] => (try CharSet.span(try Symbol.of(first), try Symbol.of(last)), 3)
      else => (CharSet.only(try Symbol.of(listed[at])), 1)
    }

    set = set.union(named)
    at += size
  }

  if set == CharSet.empty() { none } else { set }
}

fn has_letters_in_a_row(listed: [u8]) -> Bool {
  any at in 1..listed.size { listed[at - 1].is_letter() and listed[at].is_letter() }
}
