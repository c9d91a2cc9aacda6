// The stored cases, and the rules that every change to them has to follow.
import server/rules
import server/saved_state
import server/store
import ./cases { Case }
import ./catalog_file { Digest }

part old_data/first_remedies

// Cases count from 1, so that a number is easy to read out to a caller. It isn't a secret.
pub type CaseId = distinct Int

// The lists of cases that someone has to act on.
pub type Worklist = reviews | forms | unfinished | callbacks

spec fn Worklist.should_hold(self, case: Case) -> Bool {
  match self {
    :reviews => case.is_due_for_review()
    :forms => case.outcome is :affected(_) and case.form.submitted_for is not none
    :unfinished => case.outcome is :asking(_)
      or (case.outcome is :affected(_) and case.form.submitted_for is none)
    :callbacks => case.is_owed_call and not case.is_unreachable()
  }
}

data CaseIndexes { worklist: store.Index<Text> }

CaseIndexes is store.Indexes<CaseId, Case> {
  fn add_keys(edit self, _id: CaseId, case: Case) {
    claim every list: Worklist {
      @worklist.has(list.name) == ((old @worklist).has(list.name) or list.should_hold(case))
    }

    // Nobody is forgotten unless they've been cleared or reviewed.
    claim case.outcome is :unaffected
      or case.review is not none
      or any list: Worklist { list is not :callbacks and @worklist.has(list.name) }

    // Nor is anyone who's owed a call, unless they're unreachable and that has been reviewed.
    claim if case.is_owed_call {
      @worklist.has(Worklist.callbacks.name)
        or @worklist.has(Worklist.reviews.name)
        or (case.is_unreachable() and case.review is not none)
    }

    if case.needs_review() { @worklist.add(Worklist.reviews.name) }
    if case.is_owed_remedy() { @worklist.add(Worklist.forms.name) }
    if case.is_unfinished() { @worklist.add(Worklist.unfinished.name) }
    if case.callback() == :due { @worklist.add(Worklist.callbacks.name) }
  }
}

pub type State {
  cases: store.Table<CaseId, Case, store.InMemory, CaseIndexes> = store.Table(),

  // The digest of the catalog that every case goes by, if one is known to.
  catalog_digest: Digest? = none,

  // Each recall's remedy, for the cases from before REMEDY lines. See old_data/first_remedies.stet.
  first_remedies: store.Table<Text, Text> = store.Table(),
}

pub State is store.Tables

pub const database = saved_state.Database<State>.new()

pub State is saved_state.Stored {
  fn rules(before: State, after: State, edit tx: saved_state.Tx) {
    cases_stay = after.cases.all_changes(before.cases, (_, _, case) => case is not none)
    kept_cases_stay = tx.keeps_rule("a case is never removed", cases_stay)
    proved require kept_cases_stay
  }
}

// These three return once the change is on disk.
pub fn save_new(case: Case) -> CaseId {
  claim before State.add_case(_, added) { added == case }
  claim if succeeds {
    any State.add_case(_, _) returned id { id == result }
  }

  claim if succeeds { saved_state.Database.change returned _ }

  database.change(rules.no_caller(), (state, _) => state.add_case(case))
}

pub fn save_edit(id: CaseId, before: Case, after: Case) -> Bool {
  claim before State.replace_case(_, key, was, now) { key == id and was == before and now == after }
  claim if succeeds {
    any State.replace_case(_, _, _, _) returned is_saved { is_saved == result }
  }

  claim if succeeds { saved_state.Database.change returned _ }

  database.change(rules.no_caller(), (state, _) => state.replace_case(id, before, after))
}

pub fn save_digest(digest: Digest?) {
  claim before State.set_digest(_, saved) { saved == digest }
  claim State.add_case never called and State.replace_case never called
  claim if succeeds {
    State.set_digest returned _ and saved_state.Database.change returned _
  }

  database.change(rules.no_caller(), (state, _) => state.set_digest(digest))
}

fn State.set_digest(edit self, digest: Digest?) {
  claim @digest() == digest and identical(@cases, old @cases)

  @catalog_digest = digest
}

pub fn State.digest(self) -> Digest? { @catalog_digest }

pub fn State.case_ids(self) -> List<CaseId> {
  claim every id: CaseId { result.has(id) == (@cases.row(id) is not none) }

  @cases.all().keys()
}

fn State.add_case(edit self, take case: Case) -> CaseId {
  claim (old @cases).row(result) is none
  claim @cases.row(result) == case and @cases.differs_only_at(old @cases, result)

  id = CaseId(@cases.size() + 1)
  @cases.insert(id, case)
  id
}

pub fn State.case(self, id: CaseId) -> Case? {
  claim result == @cases.row(id)

  @cases.get(id)
}

// Returns false, and changes nothing, if the case is no longer as it was `before`.
fn State.replace_case(edit self, id: CaseId, before: Case, take after: Case) -> Bool {
  claim result == ((old @cases).row(id) == before)
  claim if result {
    @cases.row(id) == after and @cases.differs_only_at(old @cases, id)
  } else {
    identical(self, old self)
  }

  if @cases.get(id) != before { return false }
  @cases.put(id, after)
  true
}

// Returns the oldest first.
pub fn State.cases_on(
  self,
  worklist: Worklist,
  after: CaseId,
  limit: Size,
) -> List<(CaseId, Case)> {
  // These are the cases that `add_keys` has put on the list.
  spec held = @cases.rows_with(it => it.worklist, worklist.name)

  claim result.size <= limit and every at in 1..result.size { result[at - 1].0 < result[at].0 }
  claim every (id, case) in result {
    id > after and @cases.row(id) == case and worklist.should_hold(case)
  }

  // A case is left out only if the page is full of earlier ones.
  claim every id: CaseId {
    if id > after and held.has(id) and not any item in result { item.0 == id } {
      result.size == limit and every item in result { item.0 < id }
    }
  }

  later = @cases.all_with_key(it => it.worklist, worklist.name).after(after)
  prove every id: CaseId {
    if later.plan.rows.has(id) { id > after }
  }

  prove every id: CaseId {
    if held.has(id) and id > after { later.plan.rows.has(id) }
  }

  later.limit(limit).to_list()
}
