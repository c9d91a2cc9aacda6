// Finds the units on record that a caller's appliance could be.
import ./answers { Answer, Topic, has_one_choice_each }
import ./catalog { Catalog, Lot, Run, divides, is_lot_of, is_recalled, is_under }
import ./chars { CharSet, Symbol, alphabet }
import ./serials { is_allowed, spelled }

// Whether all the answers could be true of the run's unit with this number.
pub spec fn could_be(said: [Answer], run: Run, number: Int) -> Bool {
  run.serials.first <= number <= run.serials.last
    and every answer in said { answer.is_true_of(run, spelled(run.serials.shape, number)) }
    and has_one_choice_each(said)
}

// Whether the appliance could be a unit on record that's recalled, or one that isn't.
pub spec fn could_be_one(said: [Answer], records: Catalog, recalled: Bool) -> Bool {
  any run in records.runs { could_be_in(said, run, records, recalled) }
}

pub spec fn could_be_in(said: [Answer], run: Run, records: Catalog, recalled: Bool) -> Bool {
  any number: Int {
    could_be(said, run, number) and is_recalled(run, number, records.ranges) == recalled
  }
}

// Whether the appliance could be a unit on record that this recall covers, or one that it doesn't.
pub spec fn could_be_under(said: [Answer], records: Catalog, recall: Int, covered: Bool) -> Bool {
  any run in records.runs {
    any number: Int {
      could_be(said, run, number) and is_under(recall, run, number, records.ranges) == covered
    }
  }
}

// A lot in which at least one unit fits the answers. `run` is an index in the catalog, and
// `allowed` has the characters that the answers allow at each position of the serial number.
pub data Match { run: Size, lot: Lot, allowed: List<CharSet>, units: Int }

// Visits each value that the owner of one of these units could give for the topic, with the number
// of units that have it. A run with several choices for a feature is taken to be evenly divided.
pub fn Match.for_each_value(self, records: Catalog, topic: Topic, visit: fn(Str, F64)) {
  run = records.runs[@run]
  match topic {
    :serial => panic("the whole serial number is never asked for")
    :model => visit(run.model, F64(@units))
    :feature(name) => {
      choices = run.features.get(name) else panic("a run has each of the catalog's features")
      for choice in choices { visit(choice, F64(@units) / F64(choices.size)) }
    }
    :character(position) => {
      index = position.index_in(@allowed.size) else panic("a match has each position that was read")
      in_shape = run.serials.shape[index]
      var narrowed = copy @allowed
      for at, c in alphabet.bytes {
        fits_shape = if c.is_digit() { in_shape == '#' } else { in_shape == c }
        if not (fits_shape and @allowed[index].has(c)) { continue }
        narrowed[index] = CharSet.only(c)
        units = @lot.serials.count_allowed(narrowed)
        if units > 0 { visit(alphabet[at..at + 1], F64(units)) }
      }
    }
  }
}

// Whether these are all the lots with a unit that the appliance could be, and no others.
pub spec fn are_matches(matches: [Match], records: Catalog, said: [Answer]) -> Bool {
  every found in matches { found.is_sound(records, said) }
    and every index in 0..records.runs.size { miss_nothing(matches, records, index, said) }
}

pub spec fn Match.is_sound(self, records: Catalog, said: [Answer]) -> Bool {
  records.runs.get(@run) is some(run)
    and is_lot_of(@lot, run, records.ranges)
    and any number in @lot.serials.first..=@lot.serials.last { could_be(said, run, number) }
}

pub spec fn miss_nothing(matches: [Match], records: Catalog, index: Int, said: [Answer]) -> Bool {
  records.runs.get(index) is some(run) and every number: Int {
    if could_be(said, run, number) {
      any found in matches { found.holds(index, number) }
    }
  }
}

pub spec fn Match.holds(self, run: Int, number: Int) -> Bool {
  @run == run and @lot.serials.first <= number <= @lot.serials.last
}

pub spec fn has_one(matches: [Match], recalled: Bool) -> Bool {
  any found in matches { found.lot.is_recalled() == recalled }
}

pub fn find_matches(records: Catalog, said: [Answer]) -> List<Match> {
  claim are_matches(result, records, said)
  claim every recalled: Bool {
    has_one(result, recalled) == could_be_one(said, records, recalled)
  }

  if said.any(answer => said.any(other => answer.clashes_with(other))) { return [] }
  var matches = List<Match>(), allowed = List<CharSet>()
  for index in 0..records.runs.size {
    invariant sums_up(allowed, said, allowed.size)
    invariant every found in matches { found.is_sound(records, said) }
    invariant every done in 0..index { miss_nothing(matches, records, done, said) }

    matches.append(matches_in_run(records, index, said, edit allowed))
  }

  matches
}

// `allowed` is kept from one run to the next, since it depends only on the serial numbers' size.
fn matches_in_run(
  records: Catalog,
  index: Size,
  said: [Answer],
  edit allowed: List<CharSet>,
) -> List<Match> {
  require index < records.runs.size
  proved require has_one_choice_each(said), sums_up(allowed, said, allowed.size)

  claim sums_up(allowed, said, allowed.size)
  claim every found in result { found.is_sound(records, said) }
  claim miss_nothing(result, records, index, said)

  run = records.runs[index]
  if not said.all(answer => answer.admits(run)) { return [] }
  size = run.serials.shape.size
  if allowed.size != size { allowed = allowed_chars(said, size) }
  prove every number in run.serials.first..=run.serials.last {
    could_be(said, run, number) == is_allowed(spelled(run.serials.shape, number), allowed)
  } by {
    characters_decide(said, run, spelled(run.serials.shape, number), allowed)
  }

  lots = records.lots[index]
  var matches = List<Match>()
  for at, lot in lots {
    invariant every done in 0..at {
      if has_allowed(lots[done], allowed) {
        any found in matches { found.run == index and found.lot == lots[done] }
      }
    }

    units = lot.serials.count_allowed(allowed)
    if units > 0 { matches.push(Match { run: index, lot, allowed, units }) }
  }

  matches
}

spec fn has_allowed(lot: Lot, allowed: [CharSet]) -> Bool {
  any number in lot.serials.first..=lot.serials.last {
    is_allowed(spelled(lot.serials.shape, number), allowed)
  }
}

// Each set has the characters that every answer allows at its position.
spec fn sums_up(allowed: [CharSet], said: [Answer], size: Size) -> Bool {
  allowed.size == size and every index in 0..size {
    every c: Symbol {
      allowed[index].has(c) == every answer in said { answer.mark_at(index, size).allows(c) }
    }
  }
}

fn allowed_chars(said: [Answer], size: Size) -> List<CharSet> {
  claim sums_up(result, said, size)

  List.filled_by(size, index => allowed_at(said, index, size))
}

fn allowed_at(said: [Answer], index: Size, size: Size) -> CharSet {
  claim every c: Symbol {
    result.has(c) == every answer in said { answer.mark_at(index, size).allows(c) }
  }

  var allowed = CharSet.everything()
  for answer in said {
    allowed = allowed.intersection(answer.mark_at(index, size).possible_chars())
  }

  allowed
}

// Once the answers admit a run, it's only a unit's characters that can rule it out.
proof fn characters_decide(said: [Answer], run: Run, serial: [u8], allowed: [CharSet]) {
  require serial.size == run.serials.shape.size, sums_up(allowed, said, run.serials.shape.size)
  require every c in serial { c is '0'..='9' | 'A'..='Z' }
  require every answer in said { answer.admits(run) }

  claim is_allowed(serial, allowed) == every answer in said { answer.is_true_of(run, serial) }
}
