// A slow model of a catalog, which is a plain list of its units. It's made from the file, and calls
// none of the code that it's compared with.
import ./catalog_file { CatalogFile, RangeEntry, RunEntry }

// A serial number that was made in two colours is two Units, each with half the weight.
pub data Unit {
  serial: Text,
  model: Text,
  features: List<(Text, Text)>,
  recalls: List<Text>,
  weight: Int,
}

// This can be shared evenly by three features of up to three choices each.
const whole_weight = 6 * 6 * 6

pub fn Unit.is_recalled(self) -> Bool { not @recalls.is_empty() }

pub fn Unit.value(self, topic: Str) -> Text {
  if topic == "model" { return @model }
  if @features.first_where(((name, _)) => name == topic) is some((_, choice)) { return choice }
  n = topic[1..].to_int() else panic("not a position")
  "{Char(@serial.get(if n > 0 { n - 1 } else { @serial.size + n }) else return "")}"
}

pub fn Unit.fits(self, topic: Str, value: Str) -> Bool { meanings(topic, value).has(@value(topic)) }

// Except in a feature, an o may be the letter or a zero, and an i may be the letter or a one.
fn meanings(topic: Str, value: Str) -> List<Text> {
  var meant: List<Text> = [value]
  if topic != "model" and not topic.starts_with("#") { return meant }
  for at, c in value.bytes {
    if c is not 'o' | 'i' { continue }
    digit = if c == 'o' { 0 } else { 1 }
    meant.append(meant.map(text => "{text[..at]}{digit}{text[at + 1..]}"))
  }

  meant
}

// The file's serial numbers must have no separators, and be all in lower case.
pub fn units_of(file: CatalogFile) -> List<Unit> {
  var units = List<Unit>()
  for run in file.runs {
    for serial in serials_between(run.first, run.last) { units.append(variants(file, run, serial)) }
  }

  units
}

// What a start on this catalog should warn of.
pub fn warnings_for(file: CatalogFile) -> List<Text> {
  units = units_of(file)
  var warnings = List<Text>()
  for recall in file.recalls {
    for index, range in recall.ranges {
      made = Set.of(units.filter_map(unit => {
        if range.model is none or range.model == unit.model { unit.serial } else { none }
      }))

      taken_in = serials_between(range.first, range.last)
      missed = taken_in.first_where(serial => not made.has(serial)) else continue
      warnings.push("WARNING recall {recall.id} range {index + 1} misses {missed.upper_ascii()}")
    }
  }

  warnings
}

fn serials_between(first: Str, last: Str) -> List<Text> {
  var serials: List<Text> = [first]
  while serials.last() != last { serials.push(next_serial(serials[serials.size - 1])) }

  serials
}

fn next_serial(serial: Str) -> Text {
  var next = copy serial.bytes
  for index in reverse 0..next.size {
    if not next[index].is_digit() { continue }
    next[index] = if next[index] == '9' { '0' } else { next[index] + 1 }
    if next[index] != '0' { break }
  }

  next.utf8_lossy()
}

fn variants(file: CatalogFile, run: RunEntry, serial: Str) -> List<Unit> {
  var recalls = List<Text>()
  for recall in file.recalls {
    if recall.ranges.any(range => takes_in(range, run.model, serial)) { recalls.push(recall.id) }
  }

  var units: List<Unit> = [
    Unit { serial, model: run.model, features: [], recalls, weight: whole_weight },
  ]
  for feature in file.features {
    choices = copy run.features.get(feature.name) else feature.choices.map(choice => "{choice}")
    units = units.flat_map(unit => choices.map(choice => {
      var variant = copy unit
      variant.features.push((feature.name, choice))
      variant.weight /= choices.size
      variant
    }))
  }

  units
}

fn takes_in(range: RangeEntry, model: Str, serial: Str) -> Bool {
  (range.model is none or range.model == model)
    and range.first <= serial <= range.last
    and serial.size == range.first.size
    and every index, c in range.first.bytes {
      serial[index] == c or (serial[index].is_digit() and c.is_digit())
    }
}

// ## Questions

// For each unit, whether its values for these topics would settle the matter.
pub fn settled_by(units: [Unit], topics: [Text]) -> List<Bool> {
  seen = Set.of(units.map(unit => (topics.map(topic => unit.value(topic)), unit.is_recalled())))
  units.map(unit => {
    var rows: List<List<Text>> = [[]]
    for topic in topics {
      rows = meanings(topic, unit.value(topic)).flat_map(meant => rows.map(row => row + [meant]))
    }

    not rows.any(row => seen.has((row, not unit.is_recalled())))
  })
}

pub fn weight_settled(units: [Unit], topic: Str) -> Int {
  var total = 0
  for index, is_settled in settled_by(units, [topic]) {
    if is_settled { total += units[index].weight }
  }

  total
}

// The topic that settles the most, then the one that leaves the units least mixed, and then the
// first. Returns none if no topic settles anything alone.
pub fn best_topic(units: [Unit], open: [Text]) -> Text? {
  weights = open.map(topic => (topic, weight_settled(units, topic)))
  most = try weights.map(((_, weight)) => weight).max()
  if most == 0 { return none }
  tied = weights
    .filter(((_, weight)) => weight == most)
    .map(((topic, _)) => (topic, mixture(units, topic)))
  least = (try tied.min_by(((_, mixed)) => mixed)).1

  // The weights are exact, but equal mixtures may have been added up in different orders.
  (try tied.first_where(((_, mixed)) => mixed <= least * (1.0 + 1e-12))).0
}

// The Gini impurity of what each value leaves, weighted by the units that would give it.
fn mixture(units: [Unit], topic: Str) -> F64 {
  var total = 0.0
  for value, group in units.group_by(unit => unit.value(topic)) {
    left = units.filter(unit => unit.fits(topic, value))
    weight = left.sum(unit => unit.weight)
    recalled = left.sum(unit => if unit.is_recalled() { unit.weight } else { 0 })
    impurity = F64(recalled * (weight - recalled)) / F64(weight * weight)
    total += F64(group.sum(unit => unit.weight)) * impurity
  }

  total
}

// Whether the topic would ever make the difference, after answers to any of the others.
pub fn could_settle(units: [Unit], topic: Str, open: [Text]) -> Bool {
  var subsets: List<List<Text>> = [[]]
  for other in open.filter(each => each != topic) {
    subsets.append(subsets.map(subset => subset + [other]))
  }

  subsets.sort_by(subset => subset.size)  // A small one usually does.
  subsets.any(subset => settled_by(units, subset) != settled_by(units, subset + [topic]))
}
