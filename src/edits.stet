// The changes that can be made to a saved case, and what each one must do to it. Operators ask for
// them, and a start on a changed catalog also makes `reassess` to every case.
import ./answers { Answer }
import ./calls { Call }
import ./cases { Case, Review, Seen }
import ./catalog { Catalog }
import ./forms { Field, Form }
import ./words { Line }

pub type Edit =
  | reassess
  | add(Answer)
  | correct(index: Int, answer: Answer)
  | fill_in(field: Field, value: Line)
  | submit
  | set_detail(field: Field, value: Line)
  | record_call(call: Call, seen: Seen)
  | mark_reviewed(review: Review, seen: Seen)

// Whether the edit turns the case `was` into `now`.
pub spec fn Edit.turns(self, records: Catalog, was: Case, now: Case) -> Bool {
  has_answers = match self {
    :add(answer) => now.said == was.said + [answer]
    :correct(index, answer) =>
      0 <= index < was.said.size and now.said == was.said.with_item_at(index, answer)
    else => now.said == was.said
  }

  has_outcome = match self {
    :mark_reviewed(_, _) | :set_detail(_, _) | :record_call(_, _) => now.outcome == was.outcome
    else => now.is_assessed(records)
  }

  has_form = match self {
    :fill_in(field, value) =>
      now.outcome is :affected(_) and now.form == was.form.with_field(field, value)
    :submit => now.outcome is :affected(_)
      and was.form.submitted_for is none
      and now.form == Form { ..was.form, submitted_for: now.outcome.recalls() }
    :set_detail(field, value) => now.form == was.form.with_field(field, value)
    else => now.form == was.form
  }

  has_review = match self {
    :mark_reviewed(review, seen) => now.review == review
      and now.said == seen.answers
      and (seen.is_unreachable or not now.is_unreachable())
    :add(_) | :correct(_, _) => now.review is none
    :record_call(_, _) if now.is_unreachable() and not was.is_unreachable() => now.review is none
    else => if now.outcome == was.outcome { now.review == was.review } else { now.review is none }
  }

  has_overturned = match self {
    :mark_reviewed(_, _) => now.overturned is none
    :add(_) | :correct(_, _) => now.overturned == was.overturned
    else => if was.overturned is none and not now.outcome.agrees_with(was.outcome) {
      now.overturned == was.outcome
    } else {
      now.overturned == was.overturned
    }
  }

  has_answers
    and has_outcome
    and has_form
    and has_review
    and has_overturned
    and @turns_calls(was, now)
}

// Whether the edit leaves `now` with the right calls, what's owed and the count of misses.
spec fn Edit.turns_calls(self, was: Case, now: Case) -> Bool {
  if self is :record_call(call, seen) {
    may_try = was.is_owed_call and was.said == seen.answers and was.form.contact == seen.contact
    return now.calls.follows(was.calls, call) and match call.kind {
      :promised => now.is_owed_call and now.misses == 0
      :missed => may_try and now.is_owed_call and now.misses == was.misses + 1
      :reached => may_try and now.is_owed_call == (was.outcome is :asking(_)) and now.misses == 0
    }
  }

  is_overturned = self is not :add(_) | :correct(_, _) and not now.outcome.agrees_with(was.outcome)
  now.calls == was.calls
    and now.is_owed_call == (was.is_owed_call or is_overturned)
    and now.misses
      == if is_overturned or now.form.contact != was.form.contact { 0 } else { was.misses }
}

// A correction may change an answer's topic only to one that has no answer, and may take away a
// serial number only if there's another.
spec fn may_replace(said: [Answer], index: Int, answer: Answer) -> Bool {
  replaced = said.get(index) else return false
  if replaced.is_about(answer.topic()) { return true }
  if any other in said { other.is_about(answer.topic()) } { return false }
  not replaced.is_about(:serial)
    or any at, other in said { at != index and other.is_about(:serial) }
}

pub fn Edit.applied_to(self, records: Catalog, was: Case) -> Case {
  claim if succeeds { @turns(records, was, result) }
  claim if self is :reassess | :set_detail(_, _) { succeeds }
  claim if self is :correct(index, answer) { succeeds == may_replace(was.said, index, answer) }

  // Whatever edits are added, none leaves a case without an answer about its serial number.
  claim if succeeds and any answer in was.said { answer.is_about(:serial) } {
    any answer in result.said { answer.is_about(:serial) }
  }

  // Whatever edits are added, none loses an answer or a field, or undoes or repeats a submission.
  claim if succeeds {
    every at, answer in was.said {
      result.said.get(at) == answer or (self is :correct(index, _) and index == at)
    }
      and every field: Field {
        was.form.get(field) is none or result.form.get(field) is not none
      }
      and (was.form.submitted_for is none or result.form.submitted_for == was.form.submitted_for)
  }

  // If the verdict changes and no answer was given, the caller hasn't heard, so someone has to
  // look, and to ring them.
  claim if succeeds and self is not :add(_) | :correct(_, _) {
    result.outcome.agrees_with(was.outcome) or (result.is_due_for_review() and result.is_owed_call)
  }

  // Whatever edits are added, a caller stays owed until someone who has seen their answers has
  // reached them.
  claim if succeeds and was.is_owed_call and not result.is_owed_call {
    self is :record_call(call, seen) and call.kind is :reached and seen.answers == result.said
  }

  // Whatever edits are added, a caller who's owed a call drops off both CALLBACKS and REVIEWS only
  // at the hands of a reviewer who knew that they were unreachable.
  claim if succeeds and result.is_unreachable() and not result.is_due_for_review() {
    (was.is_unreachable() and result.review == was.review)
      or (self is :mark_reviewed(_, seen) and seen.is_unreachable)
  }

  // Taking a caller's details or ringing them changes no answer or verdict, and submits no form.
  claim if succeeds and self is :set_detail(_, _) | :record_call(_, _) {
    result.said == was.said
      and result.outcome == was.outcome
      and result.form.submitted_for == was.form.submitted_for
  }

  var case = copy was
  match self {
    :reassess => case.reassess(records)
    :add(answer) => case.add(records, answer)
    :correct(index, answer) => case.correct(records, index, answer)
    :fill_in(field, value) => case.fill_in(records, field, value)
    :submit => case.submit(records)
    :set_detail(field, value) => case.set_field(field, value)
    :record_call(call, seen) => case.record_call(call, seen)
    :mark_reviewed(review, seen) => case.mark_reviewed(review, seen)
  }

  case
}
