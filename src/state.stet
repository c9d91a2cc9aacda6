// The stored cases, and the rules that every change to them has to follow.
import server/saved_state
import server/store
import ./cases { Case }
import ./refusal { Refusal }

// Cases count from 1, so that a number is easy to read out to a caller. It isn't a secret.
pub type CaseId = distinct Int

pub type State { cases: store.Table<CaseId, Case> = store.Table() }

pub State is store.Tables

pub const database = saved_state.Database<State>.new()

pub State is saved_state.Stored {
  fn rules(before: State, after: State, edit tx: saved_state.Tx) {
    cases_stay = after.cases.all_changes(before.cases, (_, _, case) => case is not none)
    tx.guard_rule("a case is never removed", cases_stay)
  }
}

pub fn State.add_case(edit self, take case: Case) -> CaseId {
  id = CaseId(@cases.size() + 1)
  @cases.insert(id, case)
  id
}

// Returns the case as it is afterward.
pub fn State.update_case(edit self, id: CaseId, make_edit: fn(edit Case) fails Refusal) -> Case {
  var case = @cases.get(id) else fail Refusal.no_case
  make_edit(edit case)
  @cases.put(id, case)
  case
}
