// Generates the catalogs for the tests that compare the code with a slow model.
import random { Rng }
import ./catalog_file { CatalogFile, FeatureEntry, RangeEntry, RecallEntry, RunEntry }

pub fn numbered_recall(number: Int, ranges: [RangeEntry]) -> RecallEntry {
  RecallEntry { id: "r{number}", remedy: "refund", advice: "Stop.", ranges }
}

// ## Small catalogs

pub type Prefix = a | b | ab
pub type Model = m1 | m2
pub type Colours = white | black | both

// A run and the part of it that's recalled. A test can take these as generated inputs, so that a
// failure shrinks. The run has the numbers from one of `ends` to the other, each taken modulo 100.
pub data Batch { prefix: Prefix, model: Model, colours: Colours, ends: [u8; 2], recalled: [u8; 2]? }

fn Batch.first(self) -> Int { min(@ends[0] % 100, 99 - @ends[1] % 100) }
fn Batch.last(self) -> Int { max(@ends[0] % 100, 99 - @ends[1] % 100) }
fn Batch.serial(self, number: Int) -> Text { "{@prefix.name}{number.zero_pad(2)}" }

fn Batch.colour_names(self) -> List<Text> {
  if @colours is :both { ["white", "black"] } else { [@colours.name] }
}

// Returns the first and the last serial number that are recalled.
fn Batch.recalled_serials(self) -> (Text, Text)? {
  numbers = (try @recalled).map(n => @first() + Int(n) * 7 % (@last() - @first() + 1)).sorted()
  (@serial(numbers[0]), @serial(numbers[1]))
}

pub fn file_of(batches: [Batch]) -> CatalogFile {
  var file = CatalogFile {
    features: [FeatureEntry { name: "colour", question: "Colour?", choices: ["white", "black"] }],
    runs: [],
    recalls: [],
  }

  for index, batch in batches {
    file.runs.push(RunEntry {
      model: batch.model.name,
      first: batch.serial(batch.first()),
      last: batch.serial(batch.last()),
      features: Map.of_pairs([("colour", batch.colour_names())]),
    })

    (first, last) = batch.recalled_serials() else continue
    ranges: List<RangeEntry> = [RangeEntry { model: batch.model.name, first, last }]
    file.recalls.push(numbered_recall(index, ranges))
  }

  file
}

// ## Catalogs drawn from a seed

const shapes: List<Text> = ["a####", "b####", "ab###", "##a##", "a##b##", "####", "###c", "a#####"]
const models: List<Text> = ["m1", "m2", "m10"]

const features: List<FeatureEntry> = [
  FeatureEntry { name: "colour", question: "Colour?", choices: ["white", "black", "steel"] },
  FeatureEntry { name: "plug", question: "Plug?", choices: ["uk", "eu"] },
  FeatureEntry { name: "lid", question: "Lid?", choices: ["flat", "domed", "hinged"] },
]

// Draws a tangled catalog. Its runs overlap, cross round numbers and have several shapes, and its
// recalls overlap too, and reach from one run into another.
pub fn draw_file(edit rng: Rng) -> CatalogFile {
  var file = CatalogFile { features, runs: [], recalls: [] }
  used_shapes = rng.sample(shapes, rng.between(1, 3))
  for _ in 0..rng.between(2, 10) {
    file.runs.push(draw_run(edit rng, pick(edit rng, used_shapes)))
  }

  for index in 0..rng.between(1, 4) {
    var ranges = List<RangeEntry>()
    for _ in 0..rng.between(1, 2) { ranges.push(draw_range(edit rng, pick(edit rng, file.runs))) }

    file.recalls.push(numbered_recall(index, ranges))
  }

  file
}

// Has only short serial numbers of several lengths, so it takes their characters to tell them
// apart.
pub fn draw_uneven_file(edit rng: Rng) -> CatalogFile {
  var file = CatalogFile { runs: [], recalls: [] }
  for index, shape in rng.sample(["##", "###", "a##", "#a#", "a###"], rng.between(2, 3)) {
    first = rng.between(30, 50)
    run = RunEntry {
      model: "m1",
      first: spell(shape, first),
      last: spell(shape, first + rng.between(10, 20)),
    }

    ranges: List<RangeEntry> = [draw_range(edit rng, run, max_reach: 10)]
    file.runs.push(run)
    file.recalls.push(numbered_recall(index, ranges))
  }

  file
}

// Has an o or an i in some serial numbers and models just where others have a zero or a one.
pub fn draw_lookalike_file(edit rng: Rng) -> CatalogFile {
  var file = CatalogFile { runs: [], recalls: [] }
  for index in 0..rng.between(3, 7) {
    shape = pick(edit rng, ["###", "###", "o##", "i##", "#o#", "#i#", "oi#", "##o", "##", "o#"])
    model = pick(edit rng, ["m10", "mi0", "m1o", "mio"])
    first = rng.below(2)
    last = rng.between(first, if shape.count("#") == 1 { 9 } else { 25 })
    file.runs.push(RunEntry { model, first: spell(shape, first), last: spell(shape, last) })
    if rng.chance(0.4) { continue }

    from = if rng.chance(0.5) { first } else { rng.between(first, last) }
    ranges: List<RangeEntry> = [
      RangeEntry { model, first: spell(shape, from), last: spell(shape, last) },
    ]
    file.recalls.push(numbered_recall(index, ranges))
  }

  file
}

// Has short runs close together, so that they often meet, overlap or leave a gap of one.
pub fn draw_crowded_file(edit rng: Rng) -> CatalogFile {
  var file = CatalogFile { runs: [], recalls: [] }
  for _ in 0..rng.between(1, 24) {
    shape = pick(edit rng, ["a###", "#a#"])
    first = rng.between(8, 22)
    file.runs.push(RunEntry {
      model: pick(edit rng, ["m0", "mo"]),
      first: spell(shape, first),
      last: spell(shape, first + rng.below(6)),
    })
  }

  for index in 0..3 {
    var ranges = List<RangeEntry>()
    for _ in 0..rng.between(1, 5) {
      ranges.push(draw_range(edit rng, pick(edit rng, file.runs), max_reach: 5))
    }

    file.recalls.push(numbered_recall(index, ranges))
  }

  file
}

fn draw_run(edit rng: Rng, shape: Str) -> RunEntry {
  round_number = 10.pow(shape.count("#") - 1) * rng.between(1, 2)
  first = round_number - rng.between(-10, 60)
  size = if rng.chance(0.1) { rng.between(100, 220) } else { rng.between(1, 60) }
  var run = RunEntry {
    model: pick(edit rng, models),
    first: spell(shape, first),
    last: spell(shape, first + size - 1),
  }

  for feature in features {
    if rng.chance(0.15) { continue }
    choices = rng.sample(feature.choices, if rng.chance(0.2) { 2 } else { 1 })
    run.features[feature.name] = choices.map(choice => "{choice}")
  }

  run
}

// The range takes in at least one unit of the run.
fn draw_range(edit rng: Rng, run: RunEntry, max_reach: Int = 30) -> RangeEntry {
  inside = rng.between(number_in(run.first), number_in(run.last))
  RangeEntry {
    model: if rng.chance(0.5) { run.model } else { none },
    first: spell(run.first, inside - rng.below(max_reach)),
    last: spell(run.first, inside + rng.below(max_reach)),
  }
}

pub fn pick<T: Copy>(edit rng: Rng, items: [T]) -> T { rng.choice(items) else panic("no items") }

// Writes the number over the #s or the digits of the pattern.
fn spell(pattern: Str, number: Int) -> Text {
  var serial = copy pattern.bytes, rest = number
  for index in reverse 0..serial.size {
    if serial[index].is_letter() { continue }
    serial[index] = u8('0' + rest % 10)
    rest /= 10
  }

  serial.utf8_lossy()
}

fn number_in(serial: Str) -> Int {
  serial.bytes.filter(c => c.is_digit()).parse_digits(10) else panic("no digits")
}
