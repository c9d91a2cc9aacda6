// Plays whole calls in generated worlds. Each step is compared with a slow model, which is a
// plain list of every unit that the caller could have.
import random { Rng }
import ./catalog_file { CatalogFile }
import ./notation { parse_answer, parse_statement, show_topic }
import ./samples { kettles, label }
import ./worlds { Batch, draw_file, draw_lookalike_file, draw_uneven_file, file_of, pick }
import ./model { Unit, best_topic, could_settle, settled_by, units_of, weight_settled }

// ## A caller

type Wear = scratched | misread | smudged | legible

// If the label is torn, `tear` gives the two edges of the missing stretch.
data Caller {
  unit: u16,
  wear: [Wear; 6],
  tear: [u8; 2]?,
  cannot_tell: List<Subject>,
  says_letters: Bool = false,  // They say O for each zero, and I for each one.
}

table Subject | topics: Str {
  model       | "model"
  colour      | "colour"
  first       | "#1 #-3"
  second      | "#2 #-2"
  third       | "#3 #-1"
  plug        | "plug"
  lid         | "lid"
  fourth      | "#4 #-6"
  fifth       | "#5 #-5"
  sixth       | "#6 #-4"
}

fn Caller.answer(self, unit: Unit, topic: Str) -> Text {
  if @cannot_tell.any(subject => subject.topics.words().has(topic)) {
    "?"
  } else {
    @say(unit.value(topic))
  }
}

fn Caller.say(self, text: Str) -> Text {
  if @says_letters { text.replace("0", "o").replace("1", "i") } else { text }
}

fn draw_caller(edit rng: Rng) -> Caller {
  var wear: [Wear; 6] = [:scratched; 6]
  for edit each in wear {
    if rng.chance(0.6) { each = pick(edit rng, Wear.all) }
  }

  Caller {
    unit: u16.wrap(rng.next()),
    wear,
    tear: if rng.chance(0.4) { draw_tear(edit rng) } else { none },
    cannot_tell: rng.sample(Subject.all, rng.below(7)),
    says_letters: rng.chance(0.3),
  }
}

fn draw_tear(edit rng: Rng) -> [u8; 2] { [u8.wrap(rng.next()), u8.wrap(rng.next())] }

// What the caller reads out, the units that it could describe, and what can still be asked.
data Opening { notation: Text, units: List<Unit>, open: List<Text> }

fn Caller.read_label(self, serial: Str, units: [Unit]) -> Opening {
  size = serial.size
  edges = (@tear else [u8(size), u8(size)]).map(edge => Int(edge) % (size + 1)).sorted()
  shortest = size - (edges[1] - edges[0])
  var opening = Opening {
    notation: "",
    units: units.filter(unit => if @tear is none {
      unit.serial.size == size
    } else {
      unit.serial.size >= shortest
    }),
    open: ["model"],
  }

  if units.first() is some(unit) { opening.open.append(unit.features.map(((name, _)) => name)) }
  for index in 0..=size {
    if @tear is not none and index == edges[0] { opening.notation += "*" }
    if index == size or edges[0] <= index < edges[1] { continue }
    topic = "#{if index < edges[0] { index + 1 } else { index - size }}"
    c = @say(serial[index..index + 1])
    if @wear[index] is not :legible { opening.open.push(topic) }
    match @wear[index] {
      :scratched => opening.notation += "?"
      :misread => opening.notation += "(8)"
      :smudged => {
        opening.notation += "[{c}5]"
        opening.units.retain(unit => unit.fits(topic, c) or unit.fits(topic, "5"))
      }
      :legible => {
        opening.notation += c
        opening.units.retain(unit => unit.fits(topic, c))
      }
    }
  }

  opening
}

// ## The tests

test "every question and verdict agrees with the model" (batches: [Batch; 3], caller: Caller) {
  compare_with_model(file_of(batches), caller)
}

test "every question and verdict agrees with the model in a tangled catalog" (seed: u64) {
  set_time_limit(120s)
  var rng = random.new(seed)
  file = draw_file(edit rng)
  for _ in 0..3 { compare_with_model(file, draw_caller(edit rng)) }
}

test "every question and verdict agrees with the model if the label is read twice" (seed: u64) {
  set_time_limit(120s)
  var rng = random.new(seed)
  tangled = draw_file(edit rng)
  compare_with_model(tangled, draw_caller(edit rng), second_tear: draw_tear(edit rng))

  uneven = draw_uneven_file(edit rng)
  for _ in 0..20 {
    caller = Caller { ..draw_caller(edit rng), wear: [:scratched; 6], tear: draw_tear(edit rng) }
    compare_with_model(uneven, caller, second_tear: draw_tear(edit rng))
  }
}

test "every question and verdict agrees with the model if the catalog has O and I too" (seed: u64) {
  set_time_limit(120s)
  var rng = random.new(seed)
  file = draw_lookalike_file(edit rng)
  for _ in 0..5 {
    caller = draw_caller(edit rng)
    compare_with_model(file, caller)
    compare_with_model(file, Caller { ..caller, wear: [:scratched; 6] }, draw_tear(edit rng))
  }
}

test "once the colour is known, a run that was made in two counts for half" {
  batches = [
    Batch { prefix: :b, model: :m2, colours: :black, ends: [171, 171], recalled: [29, 0] },
    Batch { prefix: :a, model: :m1, colours: :both, ends: [0, 0], recalled: none },
    Batch { prefix: :b, model: :m1, colours: :white, ends: [0, 0], recalled: none },
  ]
  wear: [Wear; 6] = [:misread, :legible, :scratched, :scratched, :legible, :legible]
  compare_with_model(file_of(batches), Caller { unit: 22, wear, tear: none, cannot_tell: [:model] })
}

test "a tie between two characters goes to the first, however their mixtures are rounded" {
  batches = [
    Batch { prefix: :a, model: :m1, colours: :black, ends: [6, 3], recalled: [21, 1] },
    Batch { prefix: :a, model: :m2, colours: :both, ends: [3, 28], recalled: none },
    Batch { prefix: :b, model: :m1, colours: :black, ends: [0, 0], recalled: none },
  ]
  wear: [Wear; 6] = [:scratched, :scratched, :legible, :legible, :legible, :legible]
  compare_with_model(file_of(batches), Caller { unit: 26, wear, tear: none, cannot_tell: [] })
}

// The model and the features come first, and then the characters from left to right.
fn place_in_ties(topic: Str) -> (Bool, Int) {
  n = topic.strip_prefix("#")?.to_int() else 0
  (n < 0, n)
}

// With `second_tear`, the caller also reads out the label as if it were torn there.
fn compare_with_model(file: CatalogFile, caller: Caller, second_tear: [u8; 2]? = none) {
  records = file.to_catalog()
  all_units = units_of(file)
  mine = all_units[Int(caller.unit) % all_units.size]
  opening = caller.read_label(mine.serial, all_units)
  var units = copy opening.units, open = copy opening.open
  var case = Case(records, :serial(label(opening.notation)))
  if second_tear is some(tear) {
    second = Caller { ..caller, tear }.read_label(mine.serial, units)
    case.add(records, :serial(label(second.notation)))
    units = second.units
    for topic in second.open { open.push_unique(topic) }

    open.sort_by(topic => place_in_ties(topic))
  }

  while case.outcome is :asking(asked) {
    topic = show_topic(asked)
    expect open.has(topic) and could_settle(units, topic, open)
    expect weight_settled(units, topic) == open.map(each => weight_settled(units, each)).max()
    if best_topic(units, open) is some(best) { expect topic == best }

    value = caller.answer(mine, topic)
    case.add(records, parse_answer(records, asked, value))
    units.retain(unit => value == "?" or unit.fits(topic, value))
    open.retain(each => each != topic)
  }

  if units.all(unit => unit.is_recalled()) {
    named = file.recalls.filter(recall => units.any(unit => unit.recalls.has(recall.id)))
    notices = named.map(recall => Notice {
      recall: recall.id,
      is_certain: units.all(unit => unit.recalls.has(recall.id)),
      remedy: recall.remedy,
    })

    expect case.outcome == :affected(notices)
  } else if units.all(unit => not unit.is_recalled()) {
    expect case.outcome == :unaffected
  } else {
    expect case.outcome == :unresolved(:ambiguous)
    expect not settled_by(units, open).has(true)
  }
}

test "answers about different appliances are blamed if no unit fits them, with none to spare" (
  seed: u64,
) {
  set_time_limit(120s)
  var rng = random.new(seed)
  file = draw_file(edit rng)
  records = file.to_catalog()
  units = units_of(file)
  topics: List<Text> = ["model", "colour", "plug", "lid", "#1", "#3", "#4", "#-1", "#-2", "#-4"]
  var said: List<(Text, Text)> = [("serial", "?")]
  var case = Case(records, :unknown(:serial))
  for _ in 0..8 {
    topic = pick(edit rng, topics)
    value = if topic == "model" and rng.chance(0.2) {
      "m9"
    } else {
      pick(edit rng, units).value(topic)
    }

    said.push((topic, value))
    case.add(records, parse_statement(records, topic, value))

    blamed: List<Size> = match case.outcome {
      :unresolved(:no_record(index)) => [index]
      :unresolved(:contradiction(indexes)) => indexes
      else => []
    }

    expect blamed.is_empty() == some_unit_fits(units, said)
    expect (blamed.size > 1) == (case.outcome is :unresolved(:contradiction(_)))
    expect blamed.is_empty() == some_unit_fits(units, blamed.map(index => said[index]))
    for spared in blamed {
      expect some_unit_fits(
        units,
        blamed.filter(index => index != spared).map(index => said[index]),
      )
    }
  }
}

fn some_unit_fits(units: [Unit], said: [(Text, Text)]) -> Bool {
  units.any(unit => said.all(((topic, value)) => value == "?" or unit.value(topic) == value))
}

fn Caller.finish_call(self, edit case: Case, records: Catalog, unit: Unit) {
  while case.outcome is :asking(topic) {
    case.add(records, parse_answer(records, topic, @answer(unit, show_topic(topic))))
  }
}

test "a call that began with the wrong digits ends the same way once they're corrected" (
  batches: [Batch; 3],
  caller: Caller,
  wrong_number: u8,
) {
  records = file_of(batches).to_catalog()
  units = units_of(file_of(batches))
  mine = units[Int(caller.unit) % units.size]
  right = label(caller.read_label(mine.serial, []).notation)
  misheard = "{mine.serial[..mine.serial.size - 2]}{(wrong_number % 100).zero_pad(2)}"
  wrong = label(caller.read_label(misheard, []).notation)

  var straight = Case(records, :serial(right))
  caller.finish_call(edit straight, records, mine)

  var corrected = Case(records, :serial(wrong))
  caller.finish_call(edit corrected, records, mine)
  corrected.correct(records, 0, :serial(right))
  caller.finish_call(edit corrected, records, mine)

  expect (corrected.outcome is :affected(_)) == (straight.outcome is :affected(_))
  expect (corrected.outcome is :unaffected) == (straight.outcome is :unaffected)
}

// A panic here would keep the server from starting.
test "a case can be reassessed against a catalog that has nothing to do with its own" (seed: u64) {
  set_time_limit(120s)
  var rng = random.new(seed)
  file = draw_file(edit rng)
  records = file.to_catalog()
  mine = pick(edit rng, units_of(file))
  caller = draw_caller(edit rng)
  var case = Case(records, :serial(label(caller.read_label(mine.serial, []).notation)))
  if rng.chance(0.5) { caller.finish_call(edit case, records, mine) }

  first = copy case.outcome
  for other in [draw_file(edit rng), draw_uneven_file(edit rng), file] {
    case.reassess(other.to_catalog())
  }

  expect case.outcome == first
}

test "a case holds 100 answers, which can still be corrected" {
  records = kettles()
  var case = Case(records, :serial(label("TS*")))
  for _ in 1..100 { case.add(records, :unknown(:model)) }

  expect case.add(records, :unknown(:model)) fails :too_many
  case.correct(records, 99, :model(label("K200")))
  expect case.outcome == :unresolved(:contradiction([0, 99]))
}
