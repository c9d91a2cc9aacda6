// Decides where a case stands, from nothing but the catalog and the answers as they are now.
import ./answers { Answer, Topic, has_one_choice_each }
import ./catalog { Catalog, Run, is_recalled }
import ./matching { Match, are_matches, could_be, could_be_one, could_be_under, find_matches }
import ./questions { is_open, next_question }
import ./serials { spelled }

// Raise this if a change could give the same answers another outcome, even just another question.
// That goes for this file and all that `assess` calls. It's part of the catalog's digest, so the
// next start then reassesses the saved cases, whose lists would otherwise go by the old rules.
pub const rules_version = 3

pub type Outcome = asking(Topic) | affected(List<Notice>) | unaffected | unresolved(Reason)

// A recall of one of the matching units. It's certain if it covers all of them. Its remedy is none
// only if a build from before REMEDY lines saved it.
pub data Notice { recall: Text, is_certain: Bool, remedy: Text? = none }

// These hold indexes of answers.
pub type Reason =
  | no_record(Size)  // No unit on record fits this answer, even by itself.
  | contradiction(List<Size>)  // No unit fits all of these, but some do if any is left out.
  | ambiguous  // Both recalled and other units fit, and no question could settle it.

// An outcome without its details. Having a question waiting counts as a verdict. Replies show these
// by their names.
pub type Verdict = asking | affected | unaffected | unresolved

pub fn Outcome.verdict(self) -> Verdict {
  match self {
    :asking(_) => :asking
    :affected(_) => :affected
    :unaffected => :unaffected
    :unresolved(_) => :unresolved
  }
}

pub spec fn Outcome.names(self, id: Text) -> Bool {
  self is :affected(listed) and any notice in listed { notice.recall == id }
}

pub fn Outcome.recalls(self) -> List<Text> {
  claim every id: Text { result.has(id) == @names(id) }

  if self is :affected(listed) { listed.map(notice => notice.recall) } else { [] }
}

spec fn Outcome.offers(self, id: Text, remedy: Text?) -> Bool {
  self is :affected(listed)
    and any notice in listed { notice.recall == id and notice.remedy == remedy }
}

// Each recall that it names, paired with its remedy.
fn Outcome.offered(self) -> Set<(Text, Text?)> {
  claim every id: Text {
    every remedy: Text? { result.has((id, remedy)) == @offers(id, remedy) }
  }

  :affected(listed) = self else return Set()
  Set.of(listed.map(notice => (notice.recall, notice.remedy)))
}

// Whether the two have the same verdict and name the same recalls, with the same remedies. Any
// question counts as one verdict, and so does any reason.
pub spec fn Outcome.agrees_with(self, other: Outcome) -> Bool {
  match (self, other) {
    (:affected(_), :affected(_)) => every id: Text {
      every remedy: Text? { @offers(id, remedy) == other.offers(id, remedy) }
    }
    (:asking(_), :asking(_)) | (:unaffected, :unaffected) | (:unresolved(_), :unresolved(_)) => true
    else => false
  }
}

pub fn Outcome.overturns(self, earlier: Outcome) -> Bool {
  claim result == not @agrees_with(earlier)

  @verdict() != earlier.verdict() or @offered() != earlier.offered()
}

// Whether these are just the notices that the caller should get.
pub spec fn are_due(listed: [Notice], records: Catalog, said: [Answer]) -> Bool {
  every index in 0..records.recalls.size {
    if due_notice(records, said, index) is some(notice) { listed.has(notice) }
  }
    and every notice in listed {
      any index in 0..records.recalls.size { due_notice(records, said, index) == notice }
    }
}

// A recall is named if it covers a unit that fits, and is certain if it covers all of them.
spec fn due_notice(records: Catalog, said: [Answer], index: Int) -> Notice? {
  recall = records.recalls.get(index) else return none
  if not could_be_under(said, records, index, true) { return none }
  is_certain = not could_be_under(said, records, index, false)
  Notice { recall: recall.id, is_certain, remedy: recall.remedy }
}

pub fn assess(records: Catalog, said: [Answer]) -> Outcome {
  spec could_be_recalled = could_be_one(said, records, true)
  spec could_be_safe = could_be_one(said, records, false)

  claim (result is :unaffected) == (could_be_safe and not could_be_recalled)
  claim (result is :affected(_)) == (could_be_recalled and not could_be_safe)
  claim (result is :unresolved(:no_record(_) | :contradiction(_)))
    == not (could_be_safe or could_be_recalled)
  claim if result is :affected(listed) { are_due(listed, records, said) }
  claim if result is :asking(topic) { is_open(topic, records, said) }

  matches = find_matches(records, said)
  if matches.is_empty() { return :unresolved(why_nothing_matches(records, said)) }
  if matches.all(found => not found.lot.is_recalled()) { return :unaffected }
  if matches.all(found => found.lot.is_recalled()) {
    return :affected(notices(records, matches, proof_only(said)))
  }

  :asking(next_question(records, said, matches) else return :unresolved(:ambiguous))
}

// However little they can read, a caller who says nothing false about a recalled appliance isn't
// told that it's unaffected.
pub proof fn recalled_unit_is_never_cleared(
  records: Catalog,
  said: [Answer],
  run: Run,
  number: Int,
) {
  require records.runs.has(run), run.serials.first <= number <= run.serials.last
  require any range in records.ranges { range.covers(run, number) }
  require every answer in said { answer.is_true_of(run, spelled(run.serials.shape, number)) }

  claim if assess(records, said) returns outcome { outcome is not :unaffected }
}

// An affected caller whose answers are true hears of each recall of their own unit, and is never
// told that a recall is certain unless their unit is under it.
pub proof fn remedy_suits_the_unit(records: Catalog, said: [Answer], run: Run, number: Int) {
  require records.runs.has(run), could_be(said, run, number)

  claim if assess(records, said) returns :affected(listed) {
    every range in records.ranges {
      if range.covers(run, number) and records.recalls.get(range.recall) is some(recall) {
        any notice in listed { notice.recall == recall.id }
      }
    }
  }

  claim if assess(records, said) returns :affected(listed) {
    every notice in listed {
      if notice.is_certain {
        any range in records.ranges {
          range.covers(run, number) and records.recalls.get(range.recall)?.id == notice.recall
        }
      }
    }
  }
}

// A caller who says O for any of their zeros, or I for any of their ones, still has their own unit
// among those that fit. So they never get the wrong verdict for it, or hear that nothing fits.
pub proof fn letters_for_digits_keep_the_unit(
  records: Catalog,
  said: [Answer],
  exact: [Answer],
  run: Run,
  number: Int,
) {
  require records.runs.has(run), could_be(exact, run, number)
  require said.size == exact.size, every at, answer in said { answer.is_said_for(exact[at]) }

  claim could_be(said, run, number)
  claim if assess(records, said) returns outcome {
    match outcome {
      :affected(_) => is_recalled(run, number, records.ranges)
      :unaffected => not is_recalled(run, number, records.ranges)
      :unresolved(reason) => reason is :ambiguous
      :asking(_) => true
    }
  }
}

// If no appliance could make both of two answers true, no other answer can bring a verdict.
pub proof fn contradiction_is_unresolved(
  records: Catalog,
  said: [Answer],
  first: Size,
  second: Size,
) {
  require first < said.size, second < said.size
  require not has_one_choice_each([said[first], said[second]]) or every run in records.runs {
    every number: Int {
      serial = spelled(run.serials.shape, number)
      not (said[first].is_true_of(run, serial) and said[second].is_true_of(run, serial))
    }
  }

  claim if assess(records, said) returns outcome { outcome is :unresolved(_) }
}

// All the units of a lot have the same recalls, so it's enough to look at the lots.
proof fn lots_decide(
  records: Catalog,
  said: [Answer],
  matches: [Match],
  recall: Size,
  covered: Bool,
) {
  require are_matches(matches, records, said)

  claim could_be_under(said, records, recall, covered)
    == any found in matches { found.lot.recalls.has(recall) == covered }
}

fn notices(records: Catalog, matches: [Match], said: ProofOnly<List<Answer>>) -> List<Notice> {
  proved require are_matches(matches, records, said)

  claim are_due(result, records, said)

  var lots_covered = List.filled(records.recalls.size, 0)
  for at, found in matches {
    invariant every index, count in lots_covered {
      count == matches[..at].count(each => each.lot.recalls.has(index))
    }

    spec before = lots_covered
    for done, recall in found.lot.recalls {
      invariant every index, count in lots_covered {
        count == before[index] + found.lot.recalls[..done].count_of(index)
      }

      lots_covered[recall] += 1
    }
  }

  var listed = List<Notice>()
  for recall, count in lots_covered {
    invariant every index in 0..recall {
      if due_notice(records, said, index) is some(notice) { listed.has(notice) }
    }

    // One lot under the recall gets it named, and one outside it makes it uncertain.
    proof lots_decide(records, said, matches, recall, true)
    proof lots_decide(records, said, matches, recall, false)
    if count == 0 { continue }
    listed.push(Notice {
      recall: records.recalls[recall].id,
      is_certain: count == matches.size,
      remedy: records.recalls[recall].remedy,
    })
  }

  listed
}

// Finds answers that match nothing together, none of which is spare. Each round adds the one that
// ends the shortest start of `said` that matches nothing, along with those already found.
fn why_nothing_matches(records: Catalog, said: [Answer]) -> Reason {
  var culprits = List<Size>()
  loop {
    blamed = culprits.map(index => said[index])
    if find_matches(records, blamed).is_empty() { break }
    suspects = List.filled_by(culprits.first() else said.size, index => index)
    culprit = suspects.partition_point(last => {
      not find_matches(records, said[..last + 1] + copy blamed).is_empty()
    })

    culprits.insert(0, culprit)
  }

  if culprits is [only] { :no_record(only) } else { :contradiction(culprits) }
}
