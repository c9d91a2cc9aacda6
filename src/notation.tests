import ./chars { alphabet }
import ./samples { kettles }

fn parse(topic: Str, value: Str) -> Answer { parse_statement(kettles(), topic, value) }

test "each kind of answer is read, and shown in its usual spelling" {
  expect show_answer(parse("Serial", "kt24-(8)*")) == "serial KT24(8)*"
  expect show_answer(parse("model", "k-?00")) == "model K?00"
  expect show_answer(parse("COLOUR", "White")) == "colour white"
  expect show_answer(parse("colour", "other")) == "colour other"
  expect show_answer(parse("#5", "[83]")) == "#5 [38]"
  expect show_answer(parse("#-32", "b")) == "#-32 B"
}

test "a lone ? means that the caller can't tell" {
  expect parse(each("serial", "model", "plug", "#1"), "?") is :unknown(_)
}

test "a ? with only separators beside it is shown as a lone ?, and means the same" {
  topic = each("serial", "model", "#9")
  answer = parse(topic, each("?.", "-?", "/ ?"))
  expect show_answer(answer) == "{topic} ?"
  expect answer == parse(topic, "?")
}

test "an answer means what its SAID line shows" (picks: List<u8>) {
  pieces: List<Text> = ["k", "7", "?", "*", "[8-9]", "[d3p-r]", "(b)", "-", "."]
  records = kettles()
  typed = picks.map(pick => pieces[Int(pick) % pieces.size])
  for topic in ["serial", "model", "#2", "#-2"] {
    for size in 1..=typed.size {
      answer = parse_statement(records, topic, typed[..size].join("")) catch _ { continue }
      shown = show_answer(answer)
      (shown_topic, value) = shown.cut(' ')
      expect parse_statement(records, shown_topic, value else "") == answer
    }
  }
}

test "a typing mistake is refused" {
  expect parse(each("color", "#0", "#33", "#--1", "#"), "1") fails :topic
  expect parse("colour", each("whte", "uk", "")) fails :choice
  expect parse("#1", each("12", "1*", "*", "[")) fails :one_mark
  expect parse(each("serial", "model"), "**") fails :notation
}

// ## Brackets

// A slow model of what brackets hold: each character that's named or spanned, in order, with a
// slash between neighbouring letters. Returns none if they should be refused.
fn spell_out(typed: Str) -> Text? {
  listed = typed.upper_ascii().replace(" ", "")
  var named = List<u8>()
  for at, c in listed.bytes {
    if at > 0 and c.is_letter() and listed[at - 1].is_letter() { return none }
    if c == '-' {
      first = try listed.get(at - 1)
      last = try listed.get(at + 1)
      are_alike = (first.is_digit() and last.is_digit()) or (first.is_letter() and last.is_letter())
      if not are_alike or first > last or listed.get(at + 2) == '-' { return none }
      named.append(alphabet.bytes.filter(between => first <= between <= last))
    } else if alphabet.bytes.has(c) {
      named.push(c)
    } else if c != '/' {
      return none
    }
  }

  var spelled = List<u8>()
  for c in alphabet.bytes.filter(each => named.has(each)) {
    if spelled.last() is some(previous) and previous.is_letter() { spelled.push('/') }
    spelled.push(c)
  }

  if named.is_empty() { none } else { spelled.utf8_lossy() }
}

// Types this in brackets, in each place that takes them.
fn expect_as_spelled_out(records: Catalog, typed: Str) {
  places = [("serial", "k-", ".1"), ("serial", "[7]-*", ""), ("model", "k", "00"), ("#5", "", "")]
  spelled = spell_out(typed)
  for (topic, before, after) in places {
    value = "{before}[{typed}]{after}"
    if spelled is some(named) {
      answer = parse_statement(records, topic, value)
      expect answer == parse_statement(records, topic, "{before}[{named}]{after}")
      expect show_answer(answer).contains("[{named}]")
    } else if topic == "#5" {
      expect parse_statement(records, topic, value) fails :one_mark
    } else {
      expect parse_statement(records, topic, value) fails :notation
    }
  }
}

test "a hyphen between any two characters is refused, or is the same as typing the span out" {
  records = kettles()
  for first in alphabet.chars {
    for last in alphabet.chars { expect_as_spelled_out(records, "{first}-{last}") }
  }
}

test "whatever is in brackets is refused, or keeps just what it names and spans" (picks: List<u8>) {
  pieces: List<Text> = [
    "0", "4", "9", "a", "M", "z", "1-3", "5 - 8", "c-K", "-", "/", " ", ".", "*", "–",
  ]
  records = kettles()
  typed = picks.map(pick => pieces[Int(pick) % pieces.size])

  // Long mixtures are nearly all refused, so try their short stretches too.
  expect_as_spelled_out(records, typed.join(""))
  for start in 0..typed.size {
    for size in 1..=5 {
      expect_as_spelled_out(records, typed[start..].first_items(size).join(""))
    }
  }
}

test "any two letters in a row are refused, wherever they are in whichever brackets" {
  records = kettles()
  (before, after) = each(("[", "]"), ("k[38]-[2 ", " 5]1"), ("7*[a-", "-z]"), ("[b/", "/9]*"))
  for first in "abcdefghijklmnopqrstuvwxyz".chars {
    for second in alphabet[10..].chars {
      for gap in ["", " ", "   "] {
        typed = "{before}{first}{gap}{second}{after}"
        expect parse_statement(records, "serial", typed) fails :notation
        expect parse_statement(records, "model", typed) fails :notation
        expect parse_statement(records, "#5", typed) fails :one_mark
      }
    }
  }
}
