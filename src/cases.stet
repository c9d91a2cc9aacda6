// One caller's appliance. Other modules can't write a case's fields, and every method that changes
// the answers works the outcome out again from all of them.
import server/store
import ./answers { Answer, Topic }
import ./calls { Call, CallLog, Callback }
import ./catalog { Catalog }
import ./forms { Field, Form }
import ./refusal { Refusal }
import ./verdict { Notice, Outcome, assess }
import ./words { Line }

part old_data/old_cases

const max_answers = 100
const misses_until_unreachable = 3

pub data Review { operator: Text, note: Line }

// What an operator was last shown of a case, which another may have changed since. Their ANSWER is
// to this question, and their review or their try at ringing vouches for nothing but the rest.
pub data Seen {
  answers: List<Answer> = [],
  question: Topic? = none,
  contact: Line? = none,
  is_unreachable: Bool = false,
}

pub type Case {
  pub readonly said: List<Answer>,
  pub readonly outcome: Outcome,
  pub readonly form: Form = Form {},

  // It lapses when an answer or the outcome changes, or the caller becomes unreachable.
  pub readonly review: Review? = none,

  // The outcome from before a catalog first changed the verdict, the recalls or a remedy, until
  // it's reviewed.
  pub readonly overturned: Outcome? = none,

  pub readonly calls: CallLog = CallLog(),
  pub readonly is_owed_call: Bool = false,
  pub readonly misses: Size = 0,  // Those that count towards being unreachable.
}
  claim @overturned is none or @review is none

  // Only a review ends that wait, and until then nothing changes what the case is said to have
  // been.
  claim every method {
    old @overturned is none or @overturned == old @overturned or @review is not none
  }

  // A form is only ever submitted for an affected appliance, and that's never undone or redone.
  claim every method {
    @form.submitted_for == old @form.submitted_for
      or (not old @form.is_submitted() and @outcome is :affected(_))
  }

  // An unresolved case that has just changed is waiting for review, even if it had one before.
  claim every method {
    if @outcome is :unresolved(_) and (@said != old @said or @outcome != old @outcome) {
      @is_due_for_review()
    }
  }

  // A review from before the caller became unreachable doesn't keep them off the list.
  claim every method {
    if @is_unreachable() and not old @is_unreachable() { @is_due_for_review() }
  }

  // A caller stays owed until they've been reached with a verdict to hear.
  claim every method {
    if old @is_owed_call and not @is_owed_call {
      @calls.latest.last() is some(call)
        and call.kind is :reached
        and @calls.follows(old @calls, call)
        and @outcome is not :asking(_)
    }
  }

// Whether the outcome is the one that these answers get from this catalog.
pub spec fn Case.is_assessed(self, records: Catalog) -> Bool {
  if assess(records, @said) returns outcome { outcome == @outcome }
}

pub fn Case.new(records: Catalog, take first: Answer) -> Case {
  claim result.said == [first] and result.outcome == assess(records, result.said)
  claim result.form == Form {} and result.review is none and result.overturned is none
  claim if result.outcome is :unresolved(_) { result.needs_review() }

  said: List<Answer> = [first]
  Case { outcome: assess(records, said), said }
}

pub fn Case.add(edit self, records: Catalog, take answer: Answer) {
  claim succeeds == (old @said.size < max_answers)
  claim if succeeds {
    @said == old @said + [answer] and @outcome == assess(records, @said)
  }

  claim @form == old @form

  if @said.size >= max_answers { fail Refusal.too_many }
  @said.push(answer)
  @review = none
  @outcome = assess(records, @said)
}

// The outcome is then just what it would be if this had been the answer all along.
pub fn Case.correct(edit self, records: Catalog, index: Int, take answer: Answer) {
  claim if succeeds {
    0 <= index < @said.size
      and @said == (old @said).with_item_at(index, answer)
      and @outcome == assess(records, @said)
  }

  claim @form == old @form

  replaced = @said.get(index)?.topic() else fail Refusal.no_answer

  // These changes of topic most likely come from a mistyped number.
  if answer.topic() != replaced {
    is_only_serial = replaced is :serial and not @has_other_answer(:serial, index)
    if is_only_serial or @has_other_answer(answer.topic(), index) { fail Refusal.other_topic }
  }

  @said[index] = answer
  @review = none
  @outcome = assess(records, @said)
}

fn Case.has_other_answer(self, topic: Topic, index: Size) -> Bool {
  any at, answer in @said { at != index and answer.topic() == topic }
}

// A start does this to every case if the catalog's digest has changed. OPEN, `fill_in` and `submit`
// do it again, and should find nothing new. But it isn't proved that a start notices every change,
// and it would miss new rules if `rules_version` weren't raised. This way, what OPEN shows and who
// gets a remedy form are proved to go by the catalog in use, whatever the start did.
pub fn Case.reassess(edit self, records: Catalog) {
  claim @said == old @said and @outcome == assess(records, @said)
  claim @form == old @form

  outcome = assess(records, @said)
  if outcome != @outcome { @review = none }
  if outcome.overturns(@outcome) {
    if @overturned is none { @overturned = @outcome }
    @is_owed_call = true
    @misses = 0
  }

  @outcome = outcome
}

pub fn Case.as_seen(self) -> Seen {
  Seen {
    answers: @said,
    question: if @outcome is :asking(topic) { topic } else { none },
    contact: @form.contact,
    is_unreachable: @callback() == :unreachable,
  }
}

// ## The remedy form

// This works after the form is submitted too, so that a wrong address can be mended.
pub fn Case.fill_in(edit self, records: Catalog, field: Field, take value: Line) {
  claim succeeds == (@outcome is :affected(_))
  claim @form == if succeeds { (old @form).with_field(field, value) } else { old @form }
  claim @said == old @said and @outcome == assess(records, @said)

  @reassess(records)  // In case the start missed a change.
  if @outcome is not :affected(_) { fail Refusal.no_form }
  @set_field(field, value)
}

// The caller's details can be taken whatever the verdict.
pub fn Case.set_field(edit self, field: Field, take value: Line) {
  if field is :contact and @form.contact != value { @misses = 0 }
  @form.set(field, value)
}

pub fn Case.submit(edit self, records: Catalog) {
  spec before = old @form
  spec is_complete =
    before.name is not none and before.contact is not none and before.address is not none

  claim succeeds == (@outcome is :affected(_) and is_complete and before.submitted_for is none)
  claim @form.is_submitted() == (succeeds or before.is_submitted())
  claim @form
    == if succeeds { Form { ..before, submitted_for: @outcome.recalls() } } else { before }
  claim @said == old @said and @outcome == assess(records, @said)

  @reassess(records)  // In case the start missed a change.
  if @outcome is not :affected(_) { fail Refusal.no_form }
  if @form.is_submitted() { fail Refusal.submitted }
  if not @form.missing().is_empty() { fail Refusal.incomplete }
  @form.submitted_for = @outcome.recalls()
}

pub fn Case.is_owed_remedy(self) -> Bool { @form.is_submitted() and @outcome is :affected(_) }

pub fn Case.is_unfinished(self) -> Bool {
  match @outcome {
    :asking(_) => true
    :affected(_) => not @form.is_submitted()
    :unaffected | :unresolved(_) => false
  }
}

// ## Calling back

pub spec fn Case.is_unreachable(self) -> Bool {
  @is_owed_call and (@form.contact is none or @misses >= 3)
}

// Returns none if no call is owed.
pub fn Case.callback(self) -> Callback? {
  claim (result is not none) == @is_owed_call and (result == :unreachable) == @is_unreachable()

  if not @is_owed_call { return none }
  if @form.contact is none or @misses >= misses_until_unreachable { :unreachable } else { :due }
}

pub fn Case.record_call(edit self, take call: Call, seen: Seen) {
  spec has_seen = old @said == seen.answers and old @form.contact == seen.contact

  claim succeeds == match call.kind {
    :promised => @form.contact is not none
    :missed => old @is_owed_call and @form.contact is not none and has_seen
    :reached => old @is_owed_call and has_seen
  }

  is_try = call.kind is :missed | :reached
  if is_try and not @is_owed_call { fail Refusal.no_call }
  if call.kind is not :reached and @form.contact is none { fail Refusal.no_contact }
  if is_try and (@said != seen.answers or @form.contact != seen.contact) {
    fail Refusal.call_changed
  }

  was_unreachable = @callback() == :unreachable
  @misses = if call.kind is :missed { @misses + 1 } else { 0 }

  // While a question is waiting, the caller has no verdict to hear.
  @is_owed_call = call.kind is not :reached or @outcome is :asking(_)
  if @callback() == :unreachable and not was_unreachable { @review = none }
  @calls.add(call)
}

// ## Review

// If a case's recalls change after its form is submitted, the wrong remedy may be on its way.
pub spec fn Case.is_due_for_review(self) -> Bool {
  has_other_recalls = @form.submitted_for is some(ids)
    and any id: Text { ids.has(id) != @outcome.names(id) }
  @review is none
    and (@outcome is :unresolved(_)
      or has_other_recalls
      or @overturned is not none
      or @is_unreachable())
}

pub fn Case.needs_review(self) -> Bool {
  claim result == @is_due_for_review()

  form_is_stale =
    @form.submitted_for is some(recalls) and Set.of(recalls) != Set.of(@outcome.recalls())
  @review is none
    and (@outcome is :unresolved(_)
      or form_is_stale
      or @overturned is not none
      or @callback() == :unreachable)
}

// A review takes the case off the list. It doesn't change the verdict.
pub fn Case.mark_reviewed(edit self, take review: Review, seen: Seen) {
  claim @said == old @said and @outcome == old @outcome and @form == old @form
  claim succeeds
    == (old @is_due_for_review()
      and @said == seen.answers
      and (seen.is_unreachable or not @is_unreachable()))
  claim if succeeds { @review == review }

  if not @needs_review() { fail Refusal.no_review }
  if @said != seen.answers { fail Refusal.changed }
  if @callback() == :unreachable and not seen.is_unreachable { fail Refusal.now_unreachable }
  @review = review
  @overturned = none
}
