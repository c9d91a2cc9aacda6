// What the operator is shown. Each line begins with a word that says what it is.
import ./answers { Topic }
import ./cases { Case }
import ./catalog { Catalog }
import ./forms { Field, Form }
import ./notation { show_answer, show_topic }
import ./state { CaseId }
import ./verdict { Notice, Outcome, Reason }

pub const page_size = 100

// Whether the lines give the case's number, its answers under the numbers that CORRECT goes by, and
// its outcome.
pub spec fn are_about(lines: [Text], records: Catalog, id: CaseId, case: Case) -> Bool {
  lines.first() == "CASE {id}"
    and every index, answer in case.said {
      if show_answer(answer) returns shown { lines.get(index + 1) == "SAID {index + 1} {shown}" }
    }
    and report(lines, case.outcome, records)
}

// Whether the ASK, VERDICT and RECALL lines give this outcome, all of it and nothing else.
spec fn report(lines: [Text], outcome: Outcome, records: Catalog) -> Bool {
  any line in lines { states(line, outcome) }
    and every line in lines {
      if is_of_outcome(line) { belongs(line, outcome, records) }
    }
    and if outcome is :affected(listed) {
      every notice in listed {
        any line in lines { announces(line, notice, records) }
      }
    }
}

spec fn is_of_outcome(line: Str) -> Bool {
  line.starts_with("ASK") or line.starts_with("VERDICT") or line.starts_with("RECALL")
}

spec fn have_no_outcome(lines: [Text]) -> Bool {
  every line in lines { not is_of_outcome(line) }
}

spec fn belongs(line: Str, outcome: Outcome, records: Catalog) -> Bool {
  states(line, outcome)
    or (outcome is :affected(listed) and any notice in listed { announces(line, notice, records) })
}

spec fn states(line: Str, outcome: Outcome) -> Bool {
  match outcome {
    :asking(topic) => line.starts_with("ASK {show_topic(topic)} ")
    :affected(_) => line == "VERDICT affected"
    :unaffected => line == "VERDICT unaffected"
    :unresolved(_) => line == "VERDICT unresolved"
  }
}

// Whether the line gives the notice, with the remedy that the catalog has for its recall.
spec fn announces(line: Str, notice: Notice, records: Catalog) -> Bool {
  certainty = if notice.is_certain { "certain" } else { "possible" }
  any recall in records.recalls {
    recall.id == notice.recall
      and line == "RECALL {recall.id} {certainty} {recall.remedy} {recall.advice}"
  }
}

// The case must have been assessed against this catalog.
pub fn show_case(records: Catalog, id: CaseId, case: Case) -> List<Text> {
  claim are_about(result, records, id, case)
  claim if case.is_unreachable() { result.has("CALLBACK unreachable") }
  claim if case.overturned is some(earlier) {
    result.last() == "REVIEW waiting" and result.get(result.size - 2) == show_overturned(earlier)
  }

  var lines: List<Text> = ["CASE {id}"]
  for index, answer in case.said {
    invariant have_no_outcome(lines)

    lines.push("SAID {index + 1} {show_answer(answer)}")
  }

  lines.append(show_outcome(records, case.outcome))
  lines.append(show_form(case))
  lines.append(show_calls(case))
  if case.overturned is some(earlier) {
    lines.append(show_old_remedies(records, earlier))
    lines.push(show_overturned(earlier))
  }

  if case.needs_review() { lines.push("REVIEW waiting") }
  if case.review is some(review) { lines.push("REVIEW done {review.operator} {review.note}") }
  lines
}

fn show_outcome(records: Catalog, outcome: Outcome) -> List<Text> {
  claim report(result, outcome, records)

  verdict_line = "VERDICT {outcome.verdict().name}"
  match outcome {
    :asking(topic) => ["ASK {show_topic(topic)} {word_question(records, topic)}"]
    :affected(notices) => {
      var lines: List<Text> = [verdict_line]
      for notice in notices { lines.push(show_notice(records, notice)) }

      lines
    }
    :unaffected => [verdict_line]
    :unresolved(reason) => [verdict_line, "REASON {explain(reason)}"]
  }
}

// Shows a page. If there are more cases than fit, the last line says where to go on from.
pub fn show_list(listed: [(CaseId, Case)]) -> List<Text> {
  claim result.size == min(listed.size, page_size + 1)
  claim every at, line in result {
    line
      == if at < page_size {
        "ITEM {listed[at].0} {summarize(listed[at].1.outcome)}"
      } else {
        "MORE {listed[at - 1].0}"
      }
  }

  var lines =
    listed.first_items(page_size).map(((id, case)) => "ITEM {id} {summarize(case.outcome)}")
  if listed.size > page_size { lines.push("MORE {listed[page_size - 1].0}") }
  lines
}

fn summarize(outcome: Outcome) -> Text {
  brief = show_verdict_and_recalls(outcome)
  match outcome {
    :asking(topic) => "{brief} {show_topic(topic)}"
    :unresolved(reason) => "{brief} {explain(reason)}"
    :affected(_) | :unaffected => brief
  }
}

fn show_verdict_and_recalls(outcome: Outcome) -> Text {
  var text: Text = outcome.verdict().name
  for recall in outcome.recalls() { text += " {recall}" }

  text
}

fn show_overturned(earlier: Outcome) -> Text { "WAS {show_verdict_and_recalls(earlier)}" }

// Leaves out a recall that the catalog no longer has, or whose remedy wasn't saved.
fn show_old_remedies(records: Catalog, earlier: Outcome) -> List<Text> {
  claim have_no_outcome(result)

  :affected(notices) = earlier else return []
  remedies = records.remedy_by_recall()
  var lines = List<Text>()
  for notice in notices {
    if notice.remedy is some(was) and remedies.get(notice.recall) is some(now) and now != was {
      lines.push("REMEDY {notice.recall} was {was}")
    }
  }

  lines
}

// Without a FORM line, only the caller's details are shown.
fn show_form(case: Case) -> List<Text> {
  claim have_no_outcome(result)

  status = form_status(case)
  var lines = List<Text>()
  if status is some(words) { lines.push("FORM {words}") }
  for field in Field.all {
    value = case.form.get(field) else continue
    if status is not none {
      lines.push("FIELD {field.name} {value}")
    } else if field.is_detail() {
      lines.push("CALLER {field.name} {value}")
    }
  }

  lines
}

// Returns none if the case has no form to show.
fn form_status(case: Case) -> Text? {
  missing = case.form.missing().map(field => field.name)
  match (case.outcome is :affected(_), case.form.is_submitted()) {
    (false, false) => none
    (false, true) => "held"
    (true, true) => "submitted"
    (true, false) => if missing.is_empty() { "ready" } else { "needs {missing.join(" ")}" }
  }
}

fn show_calls(case: Case) -> List<Text> {
  claim have_no_outcome(result)
  claim if case.is_unreachable() { result.has("CALLBACK unreachable") }

  var lines = List<Text>()
  for index, call in case.calls.latest {
    number = case.calls.dropped + index + 1
    lines.push("CALL {number} {call.operator} {call.kind.name} {call.note}")
  }

  if case.callback() is some(callback) { lines.push("CALLBACK {callback.name}") }
  lines
}

fn word_question(records: Catalog, topic: Topic) -> Text {
  match topic {
    :serial => "What is the serial number?"
    :model => "What is the model? Write * for a part that's missing."
    :feature(name) => {
      feature = records.feature(name) else panic("the case was assessed against another catalog")
      var choices = copy feature.choices[..]
      choices.push_unique(notation.other)
      "{feature.question} ({choices.join(", ")})"
    }
    :character(:from_start(n)) => "Counting letters and digits, what is character {n}?"
    :character(:from_end(n)) =>
      "Counting letters and digits back from the end, what is character {n}?"
  }
}

fn show_notice(records: Catalog, notice: Notice) -> Text {
  claim announces(result, notice, records)

  recall = records.recalls.first_where(each => each.id == notice.recall)
    else panic("the case was assessed against another catalog")
  certainty = if notice.is_certain { "certain" } else { "possible" }
  "RECALL {recall.id} {certainty} {recall.remedy} {recall.advice}"
}

fn explain(reason: Reason) -> Text {
  match reason {
    :no_record(index) => "no_record No unit on record fits answer {index + 1}."
    :contradiction(indexes) => {
      numbers = indexes.map(index => "{index + 1}").join(" and ")
      "contradiction No unit on record fits answers {numbers} together."
    }
    :ambiguous => "ambiguous Some of the units that fit are recalled, and some aren't."
  }
}
