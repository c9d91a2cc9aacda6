// Chooses what to ask when both recalled and other units fit the answers so far.
//
// A waiting question is saved with its case. If you change which one is chosen, raise
// `verdict.rules_version`.
import ./answers { Answer, Position, Topic }
import ./catalog { Catalog, Run }
import ./chars
import ./lookahead
import ./lookalikes
import ./matching { Match }
import ./reading { Mark }

// A topic is open until it has an answer. A character is one only if a reading has a mark for it
// that isn't clear.
pub spec fn is_open(topic: Topic, records: Catalog, said: [Answer]) -> Bool {
  every answer in said { not answer.is_about(topic) } and match topic {
    :serial => false
    :model => true
    :feature(name) => any feature in records.features { feature.name == name }
    :character(position) => is_unclear(position, said)
  }
}

spec fn is_unclear(position: Position, said: [Answer]) -> Bool {
  any answer in said {
    answer is :serial(label) and is_unclear_in(position, label.head, label.tail)
  }
}

spec fn is_unclear_in(position: Position, head: [Mark], tail: [Mark]) -> Bool {
  match position {
    :from_start(n) => n <= head.size and head[n - 1] is not :clear(_)
    :from_end(n) => n <= tail.size and tail[tail.size - n] is not :clear(_)
  }
}

// Returns none if no question could settle the case.
pub fn next_question(
  records: Catalog,
  said: [Answer],
  matches: [Match],
  max_steps: Int = lookahead.max_steps,
) -> Topic? {
  claim if result is some(topic) { is_open(topic, records, said) }

  shares = matches.map(found => share_with_features(records.runs[found.run], said))
  splits = open_topics(records, said)
    .map(topic => weigh(records, matches, shares, topic))
    .filter(split => split.values > 1)

  // The sort is stable, so a tie goes to the question that's easier to answer.
  ranked = with_exact_ties(splits).sorted_by(split => (-split.settled, split.confusion))
  prove every split in ranked { is_open(split.topic, records, said) }
  best = try ranked.first()
  if best.settled > 0.0 { return best.topic }

  topics = splits.map(split => split.topic)
  best_first = ranked.map(split => split.topic)
  needed = lookahead.settling_topics(
    records,
    matches,
    topics,
    best_first.reversed(),
    max_steps,
  ) catch _ {
    return best.topic  // It's better to ask one question too many than to give up too soon.
  }

  best_first.first_where(topic => needed.has(topic))
}

// What hasn't been answered yet, easiest first. Nobody is asked about a missing stretch of the
// label.
fn open_topics(records: Catalog, said: [Answer]) -> List<Topic> {
  claim every topic: Topic { result.has(topic) == is_open(topic, records, said) }

  var topics: List<Topic> = [:model]
  topics.append(records.features.map(feature => Topic.feature(feature.name)))
  topics.append(unclear_positions(said).map(position => Topic.character(position)))
  topics.filter(topic => said.all(answer => answer.topic() != topic))
}

// Lists them from left to right.
fn unclear_positions(said: [Answer]) -> List<Position> {
  claim every position: Position { result.has(position) == is_unclear(position, said) }

  var positions = List<Position>()
  for at, answer in said {
    invariant every position: Position {
      positions.has(position) == is_unclear(position, said[..at])
    }

    if answer is :serial(label) { add_unclear(edit positions, label.head, label.tail) }
  }

  positions.sorted_by(position => position.index_in(chars.max_size) else panic("it's an Ordinal"))
}

fn add_unclear(edit positions: List<Position>, head: [Mark], tail: [Mark]) {
  claim every position: Position {
    positions.has(position)
      == ((old positions).has(position) or is_unclear_in(position, head, tail))
  }

  for index, mark in head {
    if mark is not :clear(_) { positions.push_unique(:from_start(index + 1)) }
  }

  for index, mark in tail {
    invariant every position: Position {
      is_to_come = position is :from_end(n) and n <= tail.size - index
      positions.has(position)
        == ((old positions).has(position)
          or (is_unclear_in(position, head, tail) and not is_to_come))
    }

    if mark is not :clear(_) { positions.push_unique(:from_end(tail.size - index)) }
  }
}

// How well a question separates the recalled units from the rest.
data Split {
  topic: Topic,
  values: Size,    // How many different values its answer could have.
  settled: F64,    // The units whose value would bring a verdict at once.
  confusion: F64,  // How mixed the others would still be, as a Gini impurity.
}

// Equal scores can be rounded differently, since they're added up from different parts. So each is
// replaced by the first one that's within rounding of it.
fn with_exact_ties(splits: [Split]) -> List<Split> {
  claim result.size == splits.size and every at, split in result { split.topic == splits[at].topic }

  settled = splits.map(split => split.settled)
  confusion = splits.map(split => split.confusion)
  splits.map(split => Split {
    ..split,
    settled: first_alike(settled, split.settled),
    confusion: first_alike(confusion, split.confusion),
  })
}

// Adding up the most lots that a catalog can have may lose about this share of a score.
const rounding_error = 1e-11

fn first_alike(scores: [F64], score: F64) -> F64 {
  scores.first_where(other => (other - score).abs() <= score * rounding_error)
    else panic("a score is like itself")
}

data Tally { recalled: F64 = 0.0, safe: F64 = 0.0 }

fn Tally.units(self) -> F64 { @recalled + @safe }

// If a run was made in two colours and the caller has named one, about half of its units are left.
fn share_with_features(run: Run, said: [Answer]) -> F64 {
  var share = 1.0
  for name, choices in run.features {
    is_known = said.any(answer => answer is :feature(answered, _) and answered == name)
    if is_known { share /= F64(choices.size) }
  }

  share
}

// `shares` has the `share_with_features` of each match.
fn weigh(records: Catalog, matches: [Match], shares: [F64], topic: Topic) -> Split {
  claim result.topic == topic

  var tallies = Map<Text, Tally>()
  for index, found in matches {
    found.for_each_value(records, topic, (value, count) => {
      units = count * shares[index]
      edit tally = tallies.get_or_insert(value, Tally {})
      if found.lot.is_recalled() { tally.recalled += units } else { tally.safe += units }
    })
  }

  // For each value, the units whose owners would give it, and the units that it would leave.
  giving = tallies.values()
  var leaving = copy giving
  lookalikes.for_each_pair(topic, tallies.keys(), (said, meant) => {
    leaving[said].recalled += giving[meant].recalled
    leaving[said].safe += giving[meant].safe
  })

  var split = Split { topic, values: tallies.size, settled: 0.0, confusion: 0.0 }
  for index, left in leaving {
    units = giving[index].units()
    if left.recalled == 0.0 or left.safe == 0.0 { split.settled += units }
    split.confusion += left.recalled * left.safe / left.units() * (units / left.units())
  }

  split
}
