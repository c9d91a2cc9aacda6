// What the operator is shown. Each line begins with a word that says what it is.
import ./answers { Topic }
import ./cases { Case }
import ./catalog { Catalog }
import ./forms { Field }
import ./notation { show_answer, show_topic }
import ./state { CaseId }
import ./verdict { Notice, Reason }

// The case must have been assessed against this catalog.
pub fn show_case(records: Catalog, id: CaseId, case: Case) -> List<Text> {
  var lines: List<Text> = ["CASE {id}"]
  for index, answer in case.said { lines.push("SAID {index + 1} {show_answer(answer)}") }

  match case.outcome {
    :asking(topic) => lines.push("ASK {show_topic(topic)} {word_question(records, topic)}")
    :affected(notices) => {
      lines.push("VERDICT affected")
      for notice in notices { lines.push(show_notice(records, notice)) }
    }
    :unaffected => lines.push("VERDICT unaffected")
    :unresolved(reason) => {
      lines.push("VERDICT unresolved")
      lines.push("REASON {explain(reason)}")
    }
  }

  lines + show_form(case)
}

fn show_form(case: Case) -> List<Text> {
  missing = case.form.missing().map(field => field.name)
  status = match (case.outcome is :affected(_), case.form.is_submitted()) {
    (false, false) => return []
    (false, true) => "held"
    (true, true) => "submitted"
    (true, false) => if missing.is_empty() { "ready" } else { "needs {missing.join(" ")}" }
  }

  var lines: List<Text> = ["FORM {status}"]
  for field in Field.all {
    if case.form.get(field) is some(value) { lines.push("FIELD {field.name} {value}") }
  }

  lines
}

fn word_question(records: Catalog, topic: Topic) -> Text {
  match topic {
    :serial => "What is the serial number?"
    :model => "What is the model? Part of its name may be enough."
    :feature(name) => {
      feature = records.feature(name) else panic("the case was assessed against another catalog")
      var choices = copy feature.choices
      choices.push_unique(notation.other)
      "{feature.question} ({choices.join(", ")})"
    }
    :character(:from_start(n)) => "Counting letters and digits, what is character {n}?"
    :character(:from_end(n)) =>
      "Counting letters and digits back from the end, what is character {n}?"
  }
}

fn show_notice(records: Catalog, notice: Notice) -> Text {
  recall = records.recalls.first_where(each => each.id == notice.recall)
    else panic("the case was assessed against another catalog")
  certainty = if notice.is_certain { "certain" } else { "possible" }
  "RECALL {recall.id} {certainty} {recall.remedy} {recall.advice}"
}

fn explain(reason: Reason) -> Text {
  match reason {
    :no_record(index) => "no_record No unit on record fits answer {index + 1}."
    :contradiction(indexes) => {
      numbers = indexes.map(index => "{index + 1}").join(" and ")
      "contradiction No unit on record fits answers {numbers} together."
    }
    :ambiguous => "ambiguous Some of the units that fit are recalled, and some aren't."
  }
}
