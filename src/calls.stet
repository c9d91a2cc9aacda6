// What has been promised to a caller, and each try to ring them.
import server/store
import ./words { Line }

const max_entries = 20

pub type Callback = due | unreachable
pub type CallKind = promised | missed | reached

pub data Call { operator: Text, kind: CallKind, note: Line }

pub type CallLog {
  pub readonly latest: List<Call> = [],
  pub readonly dropped: Size = 0,  // How many calls came before those, which count in the numbers.
}
  claim @latest.size <= 20

pub CallLog is store.Row

pub fn CallLog.new() -> CallLog { CallLog {} }

// Whether this is the `earlier` log with one more call, cut down to the latest 20.
pub spec fn CallLog.follows(self, earlier: CallLog, call: Call) -> Bool {
  all = earlier.latest + [call]
  excess = max(all.size - 20, 0)
  @latest == all[excess..] and @dropped == earlier.dropped + excess
}

pub fn CallLog.add(edit self, take call: Call) {
  claim @follows(old self, call)

  if @latest.size == max_entries {
    @latest.remove(0)
    @dropped += 1
  }

  @latest.push(call)
}
