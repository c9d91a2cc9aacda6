// What an operator's typing means, as README.md gives it. The parser's claims rest on this, so it
// mustn't call the parser's helpers.
import ./chars { Symbol }
import ./reading { Mark, Reading }

// Whether the text is a serial number or a model in the operator's notation.
pub spec fn is_reading(text: [u8]) -> Bool {
  (before, after) = significant(text).cut('*')
  head = pieces(before)
  tail = pieces(after else [])
  not significant(text).is_empty()
    and head.size + tail.size <= 32
    and every piece in head { is_mark(piece) }
    and every piece in tail { is_mark(piece) }
}

pub spec fn reads_as(text: [u8], label: Reading) -> Bool {
  (before, after) = significant(text).cut('*')
  label.is_torn == (after is not none)
    and all_mean(pieces(before), label.head)
    and all_mean(pieces(after else []), label.tail)
}

// The characters that count, in upper case.
pub spec fn significant(text: [u8]) -> [u8] {
  range_list(0, text.size).flat_map(at => significant_at(text, at))
}

pub spec fn significant_at(text: [u8], at: Int) -> [u8] {
  c = text.get(at) else return []
  is_ignored = c == ' ' or (c is '-' | '/' | '.' and not is_in_brackets(text, at))
  if is_ignored { [] } else { [c.upper_ascii()] }
}

pub spec fn is_in_brackets(text: [u8], at: Int) -> Bool {
  any open in 0..at {
    text.get(open) == '[' and every index in open..at { text.get(index) != ']' }
  }
}

// ## Marks

// Cuts the notation into what should each be one mark.
pub spec fn pieces(notation: [u8]) -> [List<u8>] {
  first = notation.first() else return []
  wanted = match first {
    '(' => 3
    '[' => notation.find_or_end(']') + 1
    else => 1
  }

  size = min(wanted, notation.size)
  [copy notation[..size]] + pieces(notation[size..])
}

pub spec fn is_mark(piece: [u8]) -> Bool {
  match piece {
    [c] => c == '?' or is_symbol(c)
    ['(', guess, ')'] => is_symbol(guess)
    ['[', _, ..] => piece.last() == ']' and is_listing(piece[1..piece.size - 1])
    else => false
  }
}

pub spec fn all_mean(typed: [List<u8>], marks: [Mark]) -> Bool {
  typed.size == marks.size and every at, mark in marks { means(typed[at], mark) }
}

pub spec fn means(piece: [u8], mark: Mark) -> Bool {
  match mark {
    :clear(symbol) => piece == [symbol]
    :doubtful(symbol) => piece == ['(', symbol, ')']
    :unreadable => piece == ['?']
    :one_of(set) => piece is ['[', _, ..]
      and every c: Symbol { set.has(c) == lists(piece[1..piece.size - 1], c) }
  }
}

spec fn is_symbol(c: u8) -> Bool { c is '0'..='9' | 'A'..='Z' }

// ## Between brackets

pub spec fn lists(listed: [u8], c: u8) -> Bool {
  any index in 0..listed.size { stands_for(listed, index, c) }
}

// Whether this byte of what's in brackets is `c`, or is a hyphen whose span takes `c` in.
pub spec fn stands_for(listed: [u8], index: Int, c: u8) -> Bool {
  0 <= index < listed.size
    and if listed[index] == '-' {
      0 < index < listed.size - 1 and listed[index - 1] <= c <= listed[index + 1]
    } else {
      listed[index] == c
    }
}

pub spec fn is_listing(listed: [u8]) -> Bool {
  any c in listed { is_symbol(c) } and every index in 0..listed.size { is_in_place(listed, index) }
}

// Two letters in a row may be a word, such as "worn", and not a choice of characters. A hyphen
// needs two ends of its own, which are of one kind and in order.
pub spec fn is_in_place(listed: [u8], index: Int) -> Bool {
  c = listed.get(index) else return false
  if c is 'A'..='Z' and listed.get(index + 1) is some('A'..='Z') { return false }
  if c != '-' { return c == '/' or is_symbol(c) }
  listed.get(index - 1) is some(first)
    and listed.get(index + 1) is some(last)
    and ('0' <= first <= last <= '9' or 'A' <= first <= last <= 'Z')
    and listed.get(index + 2) != '-'
}
