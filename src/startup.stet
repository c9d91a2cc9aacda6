// Brings the saved cases into line with the catalog, before any operator is let in.
import cores
import tasks
import server/config
import ./catalog { Catalog }
import ./catalog_file { Digest }
import ./edits { Edit }
import ./state { CaseId, State, database }

// These keep the cores busy, and their saves share a sync of the disk.
const cases_at_once = 64

// If this is cut short, the next start goes through the cases again, whichever catalog it has.
pub fn adopt_catalog(records: Catalog, digest: Digest) {
  // A restart on the same catalog saves nothing.
  claim before state.save_digest { last State.digest returned found and found != digest }
  claim before state.save_first_remedies { last State.digest returned found and found != digest }

  // The store names no catalog while the cases may go by several.
  claim before reassess { last state.save_digest(saved) returned _ and saved is none }
  claim before state.save_digest(saved) {
    saved is none or (saved == digest and reassess_all returned _)
  }

  claim if succeeds {
    (last State.digest returned found and found == digest)
      or (last state.save_digest(saved) returned _ and saved == digest)
  }

  if database.state().digest() == digest { return }
  state.save_first_remedies(records.remedy_by_recall())
  state.save_digest(none)
  reassess_all(records)
  state.save_digest(digest)
}

fn reassess_all(records: Catalog) {
  claim if succeeds {
    last State.case_ids returned ids and every id in ids { reassess(_, id, _) returned _ }
  }

  ids = database.state().case_ids()
  Log.line("reassessing {ids.size} cases against this catalog")
  first_remedies = database.state().saved_first_remedies()
  _ = tasks.map(ids, max_tasks: cases_at_once, id => reassess(records, id, first_remedies))
}

fn reassess(records: Catalog, id: CaseId, first_remedies: Map<Text, Text>) {
  claim before state.save_edit(key, was, now) {
    key == id and Edit.reassess.turns(records, was.with_first_remedies(first_remedies), now)
  }

  claim if succeeds {
    state.save_edit returned true
      or (last State.case(_, key) returned some(case) and key == id and case.is_assessed(records))
  }

  before = database.state().case(id) else panic("a case is never removed")
  upgraded = before.with_first_remedies(first_remedies)
  after = cores.compute(() => Edit.reassess.applied_to(records, upgraded))
    else fail config.exit_error(1, "stopped before every case was reassessed")
  prove Edit.reassess.turns(records, upgraded, after)
  if after != before and not state.save_edit(id, before, after) {
    panic("nobody else is changing cases yet")
  }
}
