// Carries out an operator's requests. Each one that changes a case is one change to the store, and
// its reply shows the case as that change left it.
import cores
import ./calls { Call, CallKind, CallLog }
import ./cases { Case, Review, Seen }
import ./catalog { Catalog }
import ./edits { Edit }
import ./forms { Field, Form }
import ./notation { is_statement, parse_answer, parse_statement, says }
import ./protocol { Request, parse_number }
import ./refusal { Refusal }
import ./replies
import ./state { CaseId, State, database }
import ./words { Line }

pub type Session { operator: Text, case: CaseId? = none, seen: Seen = Seen {} }

pub fn Session.new(take operator: Text) -> Session { Session { operator } }

// Returns the lines of the reply.
pub fn Session.run(edit self, records: Catalog, request: Request) -> List<Text> {
  // A request saves just what it asks for.
  claim before state.save_new(case) { starts(records, request, case) }
  claim before Session.update_case(_, _, id, change) {
    (old self).target(request) == id and (old self).asks_for(request, change)
  }

  claim never uses state.save_edit except [Session.update_case]
  claim state.save_new.calls.size + Session.update_case.calls.size <= 1

  // The reply shows what was saved.
  claim if succeeds and (old self).target(request) is some(id) {
    @case == id and last Session.update_case returned lines and lines == result
  }

  claim if succeeds and request is :new(_) {
    last state.save_new(case) returned id and @shows(records, id, case, result)
  }

  claim if succeeds and request is :list(asked, number) {
    last State.cases_on(_, worklist, after, limit) returned page
      and worklist == asked
      and Int(after) == (number.parse_digits(10) else 0)
      and limit == replies.page_size + 1
      and last replies.show_list(listed) returned lines
      and listed == page
      and lines == result
  }

  // Only NEW and OPEN change which case is the current one.
  claim if fails and request.leaves_case() { @case is none and @seen.question is none }
  claim if request is :garbled { fails }
  claim if not request.leaves_case() { @case == old @case }

  // If the reply doesn't show a case, the next request is still about the last one that did.
  claim if not request.leaves_case() and (fails or (old self).target(request) is none) {
    @seen == old @seen
  }

  match request {
    :help => [protocol.help]
    :quit => []
    :new(serial) => {
      @leave_case()
      label = parse_answer(records, :serial, serial)
      case = cores.compute(() => Case(records, label)) else fail Refusal.not_saved
      id = state.save_new(case)
      @present(records, id, case)
    }
    :open(number) => {
      @leave_case()

      // The start should have reassessed it. `Case.reassess` says why that's done again.
      @update_case(records, CaseId(parse_number(number)), :reassess)
    }
    :garbled => {
      @leave_case()
      fail Refusal.unknown
    }
    :tell(topic, value) => @update(records, :add(parse_statement(records, topic, value)))
    :answer(value) => {
      topic = @seen.question else fail Refusal.no_question
      @update(records, :add(parse_answer(records, topic, value)))
    }
    :correct(number, topic, value) => {
      index = parse_number(number) - 1
      @update(records, :correct(index, parse_statement(records, topic, value)))
    }
    :form(name, value) => {
      field = Field.from_name(name.lower_ascii()) else fail Refusal.field
      line = Line.of(value) else fail Refusal.text
      @update(records, :fill_in(field, line))
    }
    :submit => @update(records, :submit)
    :caller(name, value) => {
      field = Field.from_name(name.lower_ascii()) else fail Refusal.caller_field
      if not field.is_detail() { fail Refusal.caller_field }
      line = Line.of(value) else fail Refusal.text
      @update(records, :set_detail(field, line))
    }
    :call(name, note) => {
      kind = CallKind.from_name(name.lower_ascii()) else fail Refusal.call_kind
      call = Call { operator: @operator, kind, note: Line.of(note) else fail Refusal.text }
      @update(records, :record_call(call, @seen))
    }
    :list(worklist, number) => {
      after = CaseId(if number == "" { 0 } else { parse_number(number) })
      replies.show_list(database.state().cases_on(worklist, after, replies.page_size + 1))
    }
    :reviewed(note) => {
      review = Review { operator: @operator, note: Line.of(note) else fail Refusal.text }
      @update(records, :mark_reviewed(review, @seen))
    }
  }
}

// Even if a NEW or an OPEN is refused, the next caller's answers mustn't go into the last one's
// case.
fn Session.leave_case(edit self) { self = Session(@operator) }

fn Session.update(edit self, records: Catalog, change: Edit) -> List<Text> {
  @update_case(records, @case else fail Refusal.no_case, change)
}

// A vague label can take a second to assess against a large catalog. So the edit is made to a copy,
// on another thread, and is made again if another operator has changed the case meanwhile.
fn Session.update_case(edit self, records: Catalog, id: CaseId, change: Edit) -> List<Text> {
  claim before state.save_edit(key, was, now) { key == id and change.turns(records, was, now) }

  // However often it's tried, the edit is saved at most once.
  claim before state.save_edit {
    not state.save_edit returned true and state.save_edit never failed
  }

  // The reply shows the edited case, and only once it's saved or was found to be saved already.
  claim if succeeds {
    (last state.save_edit(_, _, now) returned true and @shows(records, id, now, result))
      or (last State.case(_, key) returned some(case)
        and key == id
        and change.turns(records, case, case)
        and @shows(records, id, case, result))
  }

  claim if fails { self == old self }

  loop {
    before = database.state().case(id) else fail Refusal.no_case
    after = cores.compute(() => change.applied_to(records, before)) else fail Refusal.not_saved
    prove change.turns(records, before, after)
    if after == before or state.save_edit(id, before, after) { return @present(records, id, after) }
  }
}

fn Session.present(edit self, records: Catalog, id: CaseId, case: Case) -> List<Text> {
  claim @shows(records, id, case, result)

  @case = id
  @seen = case.as_seen()
  replies.show_case(records, id, case)
}

// ## What a request means

// The saved case that the request is about, if it's about one.
spec fn Session.target(self, request: Request) -> CaseId? {
  match request {
    :help | :quit | :new(_) | :garbled | :list(_, _) => none
    :open(number) => CaseId(try number.parse_digits(10))
    :tell(_, _) | :answer(_) | :correct(_, _, _) | :form(_, _) | :submit | :reviewed(_) => @case
    :caller(_, _) | :call(_, _) => @case
  }
}

spec fn Session.asks_for(self, request: Request, change: Edit) -> Bool {
  match (request, change) {
    (:open(_), :reassess) | (:submit, :submit) => true
    (:tell(topic, value), :add(answer)) => is_statement(topic, value, answer)
    (:answer(value), :add(answer)) =>
      @seen.question is some(topic) and answer.is_about(topic) and says(value, answer)
    (:correct(number, topic, value), :correct(index, answer)) =>
      number.parse_digits(10) == index + 1 and is_statement(topic, value, answer)
    (:form(name, text), :fill_in(field, value)) =>
      name.lower_ascii() == field.name and value == text
    (:caller(name, text), :set_detail(field, value)) =>
      name.lower_ascii() == field.name and field is :name | :contact and value == text
    (:call(name, note), :record_call(call, seen)) => call.operator == @operator
      and name.lower_ascii() == call.kind.name
      and call.note == note
      and seen == @seen
    (:reviewed(note), :mark_reviewed(review, seen)) =>
      seen == @seen and review.operator == @operator and review.note == note
    else => false
  }
}

spec fn starts(records: Catalog, request: Request, case: Case) -> Bool {
  request is :new(serial)
    and case.said is [answer]
    and answer.is_about(:serial)
    and says(serial, answer)
    and case.form == Form {}
    and case.overturned is none
    and case.calls == CallLog()
    and not case.is_owed_call
    and case.is_assessed(records)
}

// Whether the lines show the case, and the operator's next request will be about what they show.
spec fn Session.shows(self, records: Catalog, id: CaseId, case: Case, lines: [Text]) -> Bool {
  replies.are_about(lines, records, id, case)
    and @case == id
    and @seen.answers == case.said
    and @seen.contact == case.form.contact
    and @seen.is_unreachable == case.is_unreachable()
    and (not @seen.is_unreachable or lines.has("CALLBACK unreachable"))
    and if case.outcome is :asking(topic) {
      @seen.question == topic
    } else {
      @seen.question is none
    }
}
