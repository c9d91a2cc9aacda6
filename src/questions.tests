import ./catalog_file { CatalogFile, FeatureEntry, RangeEntry, RunEntry }
import ./matching { find_matches }
import ./notation { show_topic }
import ./samples { kettles, label }
import ./words { Word }
import ./worlds { numbered_recall }

// The catalog has one recall.
fn catalog_of(runs: [RunEntry], recalled: [RangeEntry], features: [FeatureEntry] = []) -> Catalog {
  CatalogFile { features, runs, recalls: [numbered_recall(0, recalled)] }.to_catalog()
}

fn run(model: Str, first: Str, last: Str, features: [(Text, List<Text>)] = []) -> RunEntry {
  RunEntry { model, first, last, features: Map.of_pairs(features) }
}

fn range(first: Str, last: Str, model: Text? = none) -> RangeEntry {
  RangeEntry { model, first, last }
}

fn feature(name: Word, choices: [Word]) -> FeatureEntry {
  FeatureEntry { name, question: "Which?", choices }
}

fn question(records: Catalog, serial: Str, more: [Answer] = []) -> Text {
  var said: List<Answer> = [:serial(label(serial))]
  said.extend(more)
  show_topic(next_question(records, said, find_matches(records, said)) else return "none")
}

test "the question that settles the most units is asked" {
  // The colour would settle half of these, and the fifth character all of them.
  expect question(kettles(), "KT24-????") == "#5"
  expect question(kettles(), "K*?123") == "#-4"
  expect question(kettles(), "KT24*") == "colour"
}

test "a tie goes to the model before the label" { expect question(kettles(), "?*3000") == "model" }

test "a tie goes to the model before a feature, however the feature's shares are rounded" {
  for last in 10..100 {
    records = catalog_of(
      runs: [
        run("A", "00", "00", [("lid", ["a"])]),
        run("B", "01", "{last}", [("lid", ["b", "c", "d"])]),
      ],
      recalled: [range("00", "00")],
      features: [feature("lid", ["a", "b", "c", "d"])],
    )
    expect question(records, "*") == "model"
  }
}

test "a run that was made in two colours and with two plugs counts for a quarter once both are known" {
  // The model would settle the first run's 30 units, and the first character the second run's 10.
  records = catalog_of(
    runs: [
      run("A", "X00", "X29"),
      run("B", "Y00", "Y09", [("colour", ["white"]), ("plug", ["uk"])]),
      run("B", "X50", "X51"),
    ],
    recalled: [range("X50", "X50")],
    features: [feature("colour", ["white", "black"]), feature("plug", ["uk", "eu"])],
  )
  white = Answer.feature("colour", "white")
  expect question(records, "?*", [white]) == "model"
  expect question(records, "?*", [white, :feature("plug", "uk")]) == "#1"
}

test "what the caller can't tell isn't asked again" {
  no_digit = Answer.unknown(:character(:from_start(5)))
  expect question(kettles(), "KT24-????", [no_digit]) == "colour"
  expect question(kettles(), "KT24-????", [no_digit, :unknown(:feature("colour"))]) == "none"
}

test "a question that only narrows the units down isn't asked" {
  expect question(kettles(), "KT25*??") == "none"
}

test "two characters that only settle it together are asked for in turn" {
  expect question(kettles(), "??25-????") == "#5"
  expect question(kettles(), "??25-????", [:character(:from_start(5), :clear('1'))]) == "#6"
}

test "if it takes two characters to settle it and one can't be read, the other isn't asked for" {
  expect question(kettles(), "KT25-????", [:unknown(:character(:from_start(each(5, 6))))]) == "none"
}

test "a long serial number's digits aren't tried one by one" {
  zeros = "0".repeat(17)
  nines = "9".repeat(17)
  records =
    catalog_of(runs: [run("A", "0{zeros}", "9{nines}")], recalled: [range("5{zeros}", "9{nines}")])
  expect question(records, "*" + "?".repeat(17)) == "none"
}

test "a search that runs out of steps asks, and doesn't give up" {
  said: List<Answer> = [:serial(label("KT25*???"))]
  matches = find_matches(kettles(), said)
  expect next_question(kettles(), said, matches) is none
  expect next_question(kettles(), said, matches, max_steps: 5) == :character(:from_end(3))
}

test "a character that's counted from both ends is still one character" {
  // 00 to 09 are in a recalled run and in another, and no model can be read to tell them apart.
  records = catalog_of(
    runs: [run("A", "00", "09"), run("B", "00", "04"), run("B", "05", "09")],
    recalled: [range("00", "09", model: "A")],
  )
  expect question(records, "0?", [:serial(label("*?")), :unknown(:model)]) == "none"
}

test "a character from the end is asked for, though a shorter serial number has it under #2" {
  // Only X95 has a 9 second and a 5 last, and neither of those says anything alone.
  records = catalog_of(runs: [run("A", "00", "99"), run("A", "X80", "X99")], recalled: [
    range("32", "59"),
    range("X85", "X99"),
  ])
  said: List<Answer> = [:serial(label("*?")), :unknown(:character(:from_start(1)))]
  expect question(records, "??*", said) is "#2" | "#-1"
  expect question(records, "??*", said + [:character(:from_start(2), :clear('9'))]) == "#-1"
}

test "two answers that differ rule out the serial numbers in which they're one character" {
  // Nothing tells A's three-digit units from B's. But 01 has a 1 under #2 and a 0 under #-2.
  records = catalog_of(
    runs: [run("A", "00", "09"), run("A", "000", "099"), run("B", "000", "099")],
    recalled: [range("00", "09", model: "A"), range("000", "099", model: "A")],
  )
  no_last_digit = Answer.unknown(:character(:from_end(1)))
  expect question(records, "0?*", [:serial(label("*??")), :unknown(:model), no_last_digit]) is "#2"
    | "#-2"
}

// A's units are recalled, and B's aren't.
fn with_a_run_of(first: Str, last: Str) -> Catalog {
  catalog_of(
    runs: [run("A", "00", "09"), run("B", "00", "09"), run("B", "{first}", "{last}")],
    recalled: [range("00", "09", model: "A")],
  )
}

test "a character isn't asked for if only an O would settle it, since that may be a zero" {
  expect question(with_a_run_of("X0", "X9"), "??", [:unknown(:model)]) == "#1"
  expect question(with_a_run_of("O0", "O9"), "??", [:unknown(:model)]) == "none"
}

test "an O and a 0 for one character, counted from both ends, leave the units that have a zero" {
  // If they ruled out 000 to 009, they'd seem to settle it for 00.
  records = catalog_of(
    runs: [
      run("A", "00", "00"),
      run("A", "000", "009"),
      run("B", "000", "009"),
      run("B", "0O0", "0O9"),
    ],
    recalled: [range("00", "00", model: "A"), range("000", "009", model: "A")],
  )
  no_last_digit = Answer.unknown(:character(:from_end(1)))
  said: List<Answer> = [:serial(label("*??")), :unknown(:model), no_last_digit]
  expect question(records, "0?*", said) == "none"
}
