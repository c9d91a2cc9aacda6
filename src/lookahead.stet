// Looks for answers that would settle a case together, when none would alone. If 0500 to 1499 are
// recalled out of 0000 to 1999, neither of the first two digits says anything without the other.
import ./answers { Topic }
import ./catalog { Catalog, Lot }
import ./lookalikes
import ./matching { Match }

// The search can take exponential time, so it may look at only this many blocks.
pub const max_steps = 2_000_000

// A block takes memory, so making one counts as this many steps.
const steps_per_block = 10

pub data OutOfSteps {}

// Returns questions that some caller's answers would settle the case with, and none of which that
// caller could skip. It's empty if there are none. `topics` must have the characters from left to
// right, and `worst_first` has the same topics in the order in which to try to do without them.
pub fn settling_topics(
  records: Catalog,
  matches: [Match],
  topics: [Topic],
  worst_first: [Topic],
  steps: Int,
) -> List<Topic> {
  var search = Search { records, steps_left: steps }

  // Only digits can depend on each other, so with fewer than two to ask for, a match is a block.
  if topics.count(topic => topic is :character(_)) < 2 {
    search.blocks = copy matches
  } else {
    for found in matches { search.add_blocks(found) }
  }

  everything: List<Size> = List.filled_by(search.blocks.size, index => index)
  var clues = search.settle(everything, topics, []) else return []
  for topic in worst_first {
    fewer = clues.filter(clue => clue.topic != topic)
    if fewer.size < clues.size and search.are_enough(everything, fewer) { clues = fewer }
  }

  clues.map(clue => clue.topic)
}

// A value that a caller could give for a topic, read exactly from their unit.
data Clue { topic: Topic, value: Text }

// A block is a part of a match in which each clue can go with any clue about something else. So
// some unit gives several clues if one block gives each of them, and they don't differ about a
// character. A group is a list of indexes of blocks.
type Search { records: read Catalog, blocks: List<Match> = [], steps_left: Int }

fn Search.spend(edit self, steps: Int) {
  @steps_left -= steps
  if @steps_left < 0 { fail OutOfSteps {} }
}

fn Search.add_blocks(edit self, found: Match) {
  for serials in found.lot.serials.round_parts() {
    units = serials.count_allowed(found.allowed)
    if units == 0 { continue }
    @spend(steps_per_block)
    @blocks.push(Match { ..found, lot: Lot { ..found.lot, serials }, units })
  }
}

fn Search.is_settled(self, group: [Size]) -> Bool {
  recalled = group.count(index => @blocks[index].lot.is_recalled())
  recalled == 0 or recalled == group.size
}

// Two readings of a label can count the same character from opposite ends.
fn are_one_character(topic: Topic, other: Topic, size: Size) -> Bool {
  topic is :character(position)
    and other is :character(other_position)
    and position.index_in(size) == other_position.index_in(size)
}

fn has_digit(block: Match, topic: Topic) -> Bool {
  shape = block.lot.serials.shape
  topic is :character(position) and position.index_in(shape.size) is some(at) and shape[at] == '#'
}

// Returns the blocks that each value would leave, of a group that gives the `earlier` clues.
fn Search.split(edit self, group: [Size], topic: Topic, earlier: [Clue]) -> Map<Text, List<Size>> {
  @spend(group.size)
  var groups = Map<Text, List<Size>>()
  for index in group {
    block = @blocks[index]
    same = earlier.first_where(clue => are_one_character(topic, clue.topic, block.allowed.size))
    if same is some(clue) {
      // If the block has a digit there, an earlier O or I stood for it.
      value = if has_digit(block, topic) { lookalikes.as_digits(clue.value) } else { clue.value }
      groups.get_or_insert(value, []).push(index)
    } else {
      block.for_each_value(
        @records,
        topic,
        (value, _) => groups.get_or_insert(value, []).push(index),
      )
    }
  }

  @with_lookalikes(topic, groups)
}

// Adds to the blocks that give each value those that give one that it could stand for.
fn Search.with_lookalikes(
  edit self,
  topic: Topic,
  take groups: Map<Text, List<Size>>,
) -> Map<Text, List<Size>> {
  values = groups.keys()
  var others = List.filled(values.size, List<Size>())
  lookalikes.for_each_pair(topic, values, (said, meant) => {
    blocks = groups.get(values[meant]) else panic("it's one of the keys")
    @spend(blocks.size)
    others[said].extend(blocks)
  })

  for said, blocks in others {
    if not blocks.is_empty() { groups.get_or_insert(values[said], []).extend(blocks) }
  }

  groups
}

// Returns the `earlier` clues, followed by those that settle the group.
// allow(may-not-terminate): it goes one level down for each topic.
fn Search.settle(edit self, group: [Size], topics: [Topic], earlier: [Clue]) -> List<Clue>?
    fails OutOfSteps {
  if @is_settled(group) { return copy earlier }
  topic = try topics.first()
  later = topics[1..]

  // Most values leave the same blocks as another, and needn't be followed again.
  var tried = Set<List<Size>>()
  for value, rest in @split(group, topic, earlier) {
    if not tried.add(rest) and not @could_tell_sizes_apart(rest, topic, later) { continue }
    return @settle(rest, later, earlier + [Clue { topic, value }]) else continue
  }

  none
}

// If a later topic is this character in only some of the blocks, a value that differs from this one
// would rule those out. So it matters which value this was, and not just which blocks it left.
fn Search.could_tell_sizes_apart(self, group: [Size], topic: Topic, later: [Topic]) -> Bool {
  if topic is not :character(_) { return false }
  sizes = Set.of(group.map(index => @blocks[index].allowed.size))
  sizes.size > 1 and sizes.any(size => later.any(other => are_one_character(topic, other, size)))
}

fn Search.are_enough(edit self, group: [Size], clues: [Clue]) -> Bool {
  var rest = copy group
  for at, clue in clues {
    rest = @split(rest, clue.topic, clues[..at]).get(clue.value)
      else panic("a unit gives all these clues")
  }

  @is_settled(rest)
}
