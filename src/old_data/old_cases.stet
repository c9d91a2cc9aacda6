// Brings up to date the cases that earlier builds saved. README.md lists those builds, under
// Upgrading.
part of cases

// ## From before CALL

// A case as the builds before CALL saved it.
data CaseV1 {
  said: List<Answer>,
  outcome: Outcome,
  form: Form = Form {},
  review: Review? = none,
  overturned: Outcome? = none,
} where overturned is none or review is none

pub CaseV1 is store.Row

pub Case is store.Row {
  version = 2

  // A case with a WAS line is owed a call, though the build that saved it couldn't record that.
  fn upgrade(take saved: CaseV1) -> Case {
    Case {
      said: saved.said,
      outcome: saved.outcome,
      form: saved.form,
      review: saved.review,
      is_owed_call: saved.overturned is not none,
      overturned: saved.overturned,
    }
  }
}

// ## From before REMEDY lines

// Those builds saved no remedies, so their cases count as having had `State.first_remedies`. The
// outcome behind a WAS line is older, and gets none.
pub fn Case.with_first_remedies(self, first_remedies: Map<Text, Text>) -> Case {
  claim result == Case { ..self, outcome: result.outcome }
  claim if @outcome is :affected(saved) {
    result.outcome is :affected(listed)
      and listed.size == saved.size
      and every at, notice in saved {
        listed[at]
          == if notice.remedy is none {
            Notice { ..notice, remedy: first_remedies.get(notice.recall) }
          } else {
            notice
          }
      }
  } else {
    result == self
  }

  :affected(notices) = @outcome else return self
  filled = notices.map(notice => Notice {
    ..notice,
    remedy: notice.remedy else first_remedies.get(notice.recall),
  })

  Case { ..self, outcome: :affected(filled) }
}
