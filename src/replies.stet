// What the operator is shown. Each line begins with a word that says what it is.
import ./cases { Case }
import ./catalog { Catalog }
import ./notation { show_answer }
import ./state { CaseId }
import ./verdict { Notice, Reason }

// The case must have been assessed against this catalog.
pub fn show_case(records: Catalog, id: CaseId, case: Case) -> List<Text> {
  var lines: List<Text> = ["CASE {id}"]
  for index, answer in case.said { lines.push("SAID {index + 1} {show_answer(answer)}") }

  match case.outcome {
    :affected(notices) => {
      lines.push("VERDICT affected")
      for notice in notices { lines.push(show_notice(records, notice)) }
    }
    :unaffected => lines.push("VERDICT unaffected")
    :unresolved(reason) => {
      lines.push("VERDICT unresolved")
      lines.push("REASON {explain(reason)}")
    }
  }

  lines
}

fn show_notice(records: Catalog, notice: Notice) -> Text {
  recall = records.recalls.first_where(each => each.id == notice.recall)
    else panic("the case was assessed against another catalog")
  certainty = if notice.is_certain { "certain" } else { "possible" }
  "RECALL {recall.id} {certainty} {recall.remedy} {recall.advice}"
}

fn explain(reason: Reason) -> Text {
  match reason {
    :no_record(index) => "no_record No unit on record fits answer {index + 1}."
    :contradiction(indexes) => {
      numbers = indexes.map(index => "{index + 1}").join(" and ")
      "contradiction No unit on record fits answers {numbers} together."
    }
    :ambiguous => "ambiguous Some of the units that fit are recalled, and some aren't."
  }
}
