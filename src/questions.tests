import ./matching { find_matches }
import ./notation { show_topic }
import ./samples { kettles, label }

fn question(records: Catalog, serial: Str, more: [Answer] = []) -> Text {
  var said: List<Answer> = [:serial(label(serial))]
  said.extend(more)
  show_topic(next_question(records, said, find_matches(records, said)) else return "none")
}

test "the question that settles the most units is asked" {
  // The colour would settle half of these, and the fifth character all of them.
  expect question(kettles(), "KT24-????") == "#5"
  expect question(kettles(), "K*?123") == "#-4"
  expect question(kettles(), "KT24*") == "colour"
}

test "a tie goes to the model before the label" { expect question(kettles(), "?*3000") == "model" }

test "what the caller can't tell isn't asked again" {
  no_digit = Answer.unknown(:character(:from_start(5)))
  expect question(kettles(), "KT24-????", [no_digit]) == "colour"
  expect question(kettles(), "KT24-????", [no_digit, :unknown(:feature("colour"))]) == "none"
}

test "a question that only narrows the units down isn't asked" {
  expect question(kettles(), "KT25*??") == "none"
}
