// What the operator is shown. Each line begins with a word that says what it is.
import ./answers { Topic }
import ./cases { Case }
import ./catalog { Catalog }
import ./forms { Field }
import ./notation { show_answer, show_topic }
import ./state { CaseId }
import ./verdict { Notice, Outcome, Reason }

pub const page_size = 100

// The case must have been assessed against this catalog.
pub fn show_case(records: Catalog, id: CaseId, case: Case) -> List<Text> {
  var lines: List<Text> = ["CASE {id}"]
  for index, answer in case.said { lines.push("SAID {index + 1} {show_answer(answer)}") }

  match case.outcome {
    :asking(topic) => lines.push("ASK {show_topic(topic)} {word_question(records, topic)}")
    :affected(notices) => {
      lines.push("VERDICT affected")
      for notice in notices { lines.push(show_notice(records, notice)) }
    }
    :unaffected => lines.push("VERDICT unaffected")
    :unresolved(reason) => {
      lines.push("VERDICT unresolved")
      lines.push("REASON {explain(reason)}")
    }
  }

  lines.append(show_form(case))
  if case.needs_review() { lines.push("REVIEW waiting") }
  if case.review is some(review) { lines.push("REVIEW done {review.operator} {review.note}") }
  lines
}

// Shows a page. If there are more cases than fit, the last line says where to go on from.
pub fn show_list(listed: [(CaseId, Case)]) -> List<Text> {
  var lines =
    listed.first_items(page_size).map(((id, case)) => "ITEM {id} {summarize(case.outcome)}")
  if listed.size > page_size { lines.push("MORE {listed[page_size - 1].0}") }
  lines
}

fn summarize(outcome: Outcome) -> Text {
  match outcome {
    :asking(topic) => "asking {show_topic(topic)}"
    :affected(_) => "affected {outcome.recalls().join(" ")}"
    :unaffected => "unaffected"
    :unresolved(reason) => "unresolved {explain(reason)}"
  }
}

fn show_form(case: Case) -> List<Text> {
  missing = case.form.missing().map(field => field.name)
  status = match (case.outcome is :affected(_), case.form.is_submitted()) {
    (false, false) => return []
    (false, true) => "held"
    (true, true) => "submitted"
    (true, false) => if missing.is_empty() { "ready" } else { "needs {missing.join(" ")}" }
  }

  var lines: List<Text> = ["FORM {status}"]
  for field in Field.all {
    if case.form.get(field) is some(value) { lines.push("FIELD {field.name} {value}") }
  }

  lines
}

fn word_question(records: Catalog, topic: Topic) -> Text {
  match topic {
    :serial => "What is the serial number?"
    :model => "What is the model? Write * for a part that's missing."
    :feature(name) => {
      feature = records.feature(name) else panic("the case was assessed against another catalog")
      var choices = copy feature.choices[..]
      choices.push_unique(notation.other)
      "{feature.question} ({choices.join(", ")})"
    }
    :character(:from_start(n)) => "Counting letters and digits, what is character {n}?"
    :character(:from_end(n)) =>
      "Counting letters and digits back from the end, what is character {n}?"
  }
}

fn show_notice(records: Catalog, notice: Notice) -> Text {
  recall = records.recalls.first_where(each => each.id == notice.recall)
    else panic("the case was assessed against another catalog")
  certainty = if notice.is_certain { "certain" } else { "possible" }
  "RECALL {recall.id} {certainty} {recall.remedy} {recall.advice}"
}

fn explain(reason: Reason) -> Text {
  match reason {
    :no_record(index) => "no_record No unit on record fits answer {index + 1}."
    :contradiction(indexes) => {
      numbers = indexes.map(index => "{index + 1}").join(" and ")
      "contradiction No unit on record fits answers {numbers} together."
    }
    :ambiguous => "ambiguous Some of the units that fit are recalled, and some aren't."
  }
}
