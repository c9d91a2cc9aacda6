import ./samples { kettles }

fn parse(topic: Str, value: Str) -> Answer { parse_statement(kettles(), topic, value) }

test "each kind of answer is read, and shown in its usual spelling" {
  expect show_answer(parse("Serial", "kt24-(8)*")) == "serial KT24(8)*"
  expect show_answer(parse("model", "k-?00")) == "model K?00"
  expect show_answer(parse("COLOUR", "White")) == "colour white"
  expect show_answer(parse("colour", "other")) == "colour other"
  expect show_answer(parse("#5", "[83]")) == "#5 [38]"
  expect show_answer(parse("#-32", "b")) == "#-32 B"
}

test "a lone ? means that the caller can't tell" {
  expect parse(each("serial", "model", "plug", "#1"), "?") is :unknown(_)
}

test "a typing mistake is refused" {
  expect parse(each("color", "#0", "#33", "#--1", "#"), "1") fails :topic
  expect parse("colour", each("whte", "uk", "")) fails :choice
  expect parse("#1", each("12", "1*", "*", "[")) fails :one_mark
  expect parse(each("serial", "model"), "**") fails :notation
}
