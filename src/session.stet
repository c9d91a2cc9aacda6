// Carries out an operator's requests. Each one that changes a case is one change to the store, and
// its reply shows the case as that change left it.
import cores
import server/rules
import ./answers { Answer, Topic }
import ./cases { Case, Review }
import ./catalog { Catalog }
import ./forms { Field }
import ./notation { parse_answer, parse_statement }
import ./protocol { Request, parse_number }
import ./refusal { Refusal }
import ./replies
import ./state { CaseId, database }
import ./words { Line }

pub type Session {
  operator: Text,
  case: CaseId? = none,

  // The question that this operator was last shown. It's the one that ANSWER is about, even if
  // another operator has moved the case on since.
  question: Topic? = none,
}

pub fn Session.new(take operator: Text) -> Session { Session { operator } }

// Returns the lines of the reply.
pub fn Session.run(edit self, records: Catalog, request: Request) -> List<Text> {
  match request {
    :help => [protocol.help]
    :quit => []
    :new(serial) => {
      @leave_case()
      label = parse_answer(records, :serial, serial)
      case = cores.compute(() => Case(records, label)) else fail Refusal.not_saved
      id = database.change(rules.no_caller(), (state, _) => state.add_case(case))
      @present(records, id, case)
    }
    :open(number) => {
      @leave_case()
      @update_case(records, CaseId(parse_number(number)), case => case.reassess(records))
    }
    :tell(topic, value) => @add_answer(records, parse_statement(records, topic, value))
    :answer(value) => {
      topic = @question else fail Refusal.no_question
      @add_answer(records, parse_answer(records, topic, value))
    }
    :correct(number, topic, value) => {
      index = parse_number(number) - 1
      answer = parse_statement(records, topic, value)
      @update(records, case => {
        if not 0 <= index < case.said.size { fail Refusal.no_answer }
        case.correct(records, index, answer)
      })
    }
    :form(name, value) => {
      field = Field.from_name(name.lower_ascii()) else fail Refusal.field
      line = Line.of(value) else fail Refusal.text
      @update(records, case => case.fill_in(records, field, line))
    }
    :submit => @update(records, case => case.submit(records))
    :list(worklist, number) => {
      after = CaseId(if number == "" { 0 } else { parse_number(number) })
      replies.show_list(database.state().cases_on(worklist, after, replies.page_size + 1))
    }
    :reviewed(note) => {
      review = Review { operator: @operator, note: Line.of(note) else fail Refusal.text }
      @update(records, case => case.mark_reviewed(review))
    }
  }
}

// Even if a NEW or an OPEN is refused, the next caller's answers mustn't go into the last one's
// case.
fn Session.leave_case(edit self) { self = Session(@operator) }

fn Session.add_answer(edit self, records: Catalog, answer: Answer) -> List<Text> {
  @update(records, case => case.add(records, answer))
}

type Edit = pure fn(edit Case) fails Refusal uses nothing

fn Session.update(edit self, records: Catalog, make_edit: Edit) -> List<Text> {
  @update_case(records, @case else fail Refusal.no_case, make_edit)
}

// A vague label can take a second to assess against a large catalog. So the edit is made to a copy,
// on another thread, and is made again if another operator has changed the case meanwhile.
fn Session.update_case(edit self, records: Catalog, id: CaseId, make_edit: Edit) -> List<Text> {
  loop {
    before = database.state().case(id) else fail Refusal.no_case
    after = cores.compute(() => {
      var case = copy before
      make_edit(edit case)
      case
    }) else fail Refusal.not_saved

    is_saved = after == before
      or database.change(rules.no_caller(), (state, _) => state.replace_case(id, before, after))
    if is_saved { return @present(records, id, after) }
  }
}

fn Session.present(edit self, records: Catalog, id: CaseId, case: Case) -> List<Text> {
  @case = id
  @question = if case.outcome is :asking(topic) { topic } else { none }
  replies.show_case(records, id, case)
}
