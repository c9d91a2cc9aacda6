// Looks for replies that would settle a case together, when none would alone. If 0500 to 1499 are
// recalled out of 0000 to 1999, neither of the first two digits says anything without the other.
import ./answers { Topic }
import ./catalog { Catalog, Lot }
import ./matching { Match }

// The search can take exponential time, so it may look at only this many blocks.
pub const max_steps = 2_000_000

// A block takes memory, so making one counts as this many steps.
const steps_per_block = 10

pub data OutOfSteps {}

// Returns questions that some caller's replies would settle the case with, and none of which that
// caller could skip. It's empty if there are none. `topics` must have the characters from left to
// right, and `worst_first` has the same topics in the order in which to try to do without them.
pub fn settling_topics(
  records: Catalog,
  matches: [Match],
  topics: [Topic],
  worst_first: [Topic],
  steps: Int,
) -> List<Topic> {
  var search = Search { records, steps_left: steps }

  // Only digits can depend on each other, so with fewer than two to ask for, a match is a block.
  if topics.count(topic => topic is :character(_)) < 2 {
    search.blocks = copy matches
  } else {
    for found in matches { search.add_blocks(found) }
  }

  everything: List<Size> = List.filled_by(search.blocks.size, index => index)
  var replies = search.settle(everything, topics) else return []
  for topic in worst_first {
    fewer = replies.filter(reply => reply.topic != topic)
    if fewer.size < replies.size and search.are_enough(everything, fewer) { replies = fewer }
  }

  replies.map(reply => reply.topic)
}

data Reply { topic: Topic, value: Text }

// A block is a part of a match in which each reply can go with any reply to another question. So
// some unit gives several replies if one block gives each of them. A group is a list of indexes of
// blocks.
type Search { records: read Catalog, blocks: List<Match> = [], steps_left: Int }

fn Search.spend(edit self, steps: Int) {
  @steps_left -= steps
  if @steps_left < 0 { fail OutOfSteps {} }
}

fn Search.add_blocks(edit self, found: Match) {
  for serials in found.lot.serials.round_parts() {
    units = serials.count_allowed(found.allowed)
    if units == 0 { continue }
    @spend(steps_per_block)
    @blocks.push(Match { ..found, lot: Lot { ..found.lot, serials }, units })
  }
}

fn Search.is_settled(self, group: [Size]) -> Bool {
  recalled = group.count(index => @blocks[index].lot.is_recalled())
  recalled == 0 or recalled == group.size
}

// Returns the blocks that each reply would leave.
fn Search.split(edit self, group: [Size], topic: Topic) -> Map<Text, List<Size>> {
  @spend(group.size)
  var groups = Map<Text, List<Size>>()
  for index in group {
    @blocks[index].for_each_reply(
      @records,
      topic,
      (reply, _) => groups.get_or_insert(reply, []).push(index),
    )
  }

  groups
}

// allow(may-not-terminate): it goes one level down for each topic.
fn Search.settle(edit self, group: [Size], topics: [Topic]) -> List<Reply>? fails OutOfSteps {
  if @is_settled(group) { return [] }
  if topics.is_empty() { return none }

  // Most replies leave the same blocks as another, and needn't be followed again.
  var tried = Set<List<Size>>()
  for value, rest in @split(group, topics[0]) {
    if not tried.add(rest) { continue }
    var replies = @settle(rest, topics[1..]) else continue
    replies.push(Reply { topic: topics[0], value })
    return replies
  }

  none
}

fn Search.are_enough(edit self, group: [Size], replies: [Reply]) -> Bool {
  var rest = copy group
  for reply in replies {
    rest = @split(rest, reply.topic).get(reply.value) else panic("a unit gives all these replies")
  }

  @is_settled(rest)
}
