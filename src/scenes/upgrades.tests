// Starts the server on the stores in test/old-stores, each of which an earlier build saved.
import server/scenarios { set_disk_fault, write_file }
import ../samples { kettles_json, moved_json, refund_json }
import ./hotline {
  expect_end, expect_list, expect_lists, flags, restart_on, say, sign_in, start_on,
  with_stopped_server,
}
import ./seven_cases { expect_seven_as_moved, expect_seven_as_started }

with scenarios

fn restore(store: [(Str, [u8])]) {
  for (name, contents) in store { write_file("data/{name}", contents) }
}

// Starts the server, with Ann signed in.
fn with_old_store(store: [(Str, [u8])], catalog: Str, scenario: fn()) {
  with_stopped_server(() => {
    restore(store)
    start_on(catalog)
    sign_in("ann")
    scenario()
  })
}

// ## From before WAS lines

// This has the cases of `start_seven_cases`, on the example catalog.
const before_was_lines = embed "../../test/old-stores/before-was-lines/"

test "cases from before WAS lines go by the catalog in use" {
  is_moved = each(false, true)
  with_old_store(before_was_lines, if is_moved { moved_json } else { kettles_json }, () => {
    if is_moved { expect_seven_as_moved() } else { expect_seven_as_started() }
    expect say("CALLBACKS") == if is_moved { "ITEM 2 unaffected\nOK" } else { "OK" }
  })
}

// ## From before CALL

// This has four cases, after a restart on `moved_json`. The first three have WAS lines.
const before_call = embed "../../test/old-stores/before-call/"

test "a case from before CALL is owed a call if it has a WAS line" {
  with_old_store(before_call, moved_json, () => {
    expect_list("CALLBACKS", ["1 unaffected", "3 unaffected"])
    expect_end("OPEN 2", ["CALLBACK unreachable", "WAS unaffected", "REVIEW waiting"])
    expect say("OPEN 3") == """
      CASE 3
      SAID 1 serial KT244124
      VERDICT unaffected
      CALLER contact 555-0106
      CALLBACK due
      WAS affected handle
      REVIEW waiting
      OK
      """
    expect say("OPEN 4") == "CASE 4\nSAID 1 serial TS0001\nVERDICT unaffected\nOK"
  })
}

test "a WAS line from before CALL owes its call just once, and reviewing it doesn't end that" {
  with_old_store(before_call, moved_json, () => {
    for line in ["OPEN 1", "CALL reached told", "OPEN 3", "REVIEWED seen"] { _ = say(line) }

    restart_on(moved_json)
    expect_list("CALLBACKS", ["3 unaffected"])
    expect_end("OPEN 1", ["CALL 1 ann reached told", "WAS affected handle", "REVIEW waiting"])
  })
}

// ## From before O and I were digits

// This has KT25-1[O5]00 with a contact, KT24-41O3 and KT24-2500, on the example catalog.
const before_o_and_i = embed "../../test/old-stores/before-o-and-i/"

test "an O from before O and I were digits is taken for zero, though the catalog hasn't changed" {
  with_old_store(before_o_and_i, kettles_json, () => {
    expect_list("CALLBACKS", ["1 asking #6"])
    for list in ["REVIEWS", "UNFINISHED"] {
      expect_list(list, ["1 asking #6", "2 affected handle"])
    }

    expect_end("OPEN 1", ["CALLBACK due", "WAS unaffected", "REVIEW waiting"])
    expect_end("OPEN 2", ["CALLBACK unreachable", "WAS unresolved", "REVIEW waiting"])
    expect say("OPEN 3") == "CASE 3\nSAID 1 serial KT242500\nVERDICT unaffected\nOK"
  })
}

// ## From before REMEDY lines

// This has four cases on the example catalog: KT25-0700 with a contact, K[ST]24-3123, a KT24-4103
// that was corrected to "colour black", and a KT24-3103 that was reviewed as unreachable.
const before_remedy_lines = embed "../../test/old-stores/before-remedy-lines/"

test "cases from before REMEDY lines take the remedies of the first catalog since" {
  with_old_store(before_remedy_lines, kettles_json, () => {
    expect_lists(unfinished: [1, 2, 4])
    restart_on(refund_json)
    for list in ["REVIEWS", "CALLBACKS"] { expect_list(list, ["1 affected cord"]) }

    expect_end("OPEN 1", ["REMEDY cord was repair", "WAS affected cord", "REVIEW waiting"])
    expect say("OPEN 2").contains("\nSAID 1 serial K[S/T]243123\nVERDICT affected\n")
    _ = say("OPEN 3")
    expect say("CORRECT 1 serial KT24-4103").contains("\nVERDICT affected\n")
    expect_end("OPEN 4", ["CALLBACK unreachable", "REVIEW done ann wrote"])
  })
}

test "cases from before REMEDY lines take the first remedies even if that start is killed early" {
  with_stopped_server(() => {
    restore(before_remedy_lines)
    write_file("catalog.json", kettles_json)
    writes = scenarios.count_writes_containing("repair")
    set_disk_fault(:slow(1s))
    starting = scenarios.start_command(flags)
    expect scenarios.becomes_true(1m, () => scenarios.count_writes_containing("repair") > writes)
    starting.signal(:kill)
    expect not starting.stderr().contains("reassessing")
    set_disk_fault(:ok)

    start_on(refund_json)
    sign_in("ann")
    expect_list("CALLBACKS", ["1 affected cord"])
    expect_end("OPEN 1", ["REMEDY cord was repair", "WAS affected cord", "REVIEW waiting"])
  })
}

test "cases from before REMEDY lines take the first remedies even if they lose their recalls" {
  with_old_store(before_was_lines, moved_json.replace("replacement", "voucher"), () => {
    expect_end("OPEN 2", ["CALLBACK due", "WAS affected handle", "REVIEW waiting"])
    restart_on(moved_json)
    expect_end("OPEN 2", ["REMEDY handle was voucher", "WAS affected handle", "REVIEW waiting"])
  })
}

test "a WAS line from before REMEDY lines never gets any" {
  with_old_store(before_call, moved_json, () => {
    restart_on(moved_json.replace("replacement", "voucher"))
    expect_end("OPEN 3", ["CALLBACK due", "WAS affected handle", "REVIEW waiting"])
  })
}

// ## In the present form

// This has KT25-0700 with a submitted form, and KT24-?123 with a promised call, after a restart on
// `refund_json`. Its `rules_version` is 3, so a build that raises that will reassess it.
const present_form = embed "../../test/old-stores/present-form/"

test "cases that were saved under the same rules and catalog open as they were" {
  with_stopped_server(() => {
    restore(present_form)
    since = scenarios.checkpoint()
    start_on(refund_json)
    expect since.was_logged("loaded 4 runs") and not since.was_logged("reassessing")

    sign_in("ann")
    expect_list("CALLBACKS", ["1 affected cord", "2 asking #5"])
    for list in ["REVIEWS", "FORMS"] { expect_list(list, ["1 affected cord"]) }

    expect_list("UNFINISHED", ["2 asking #5"])
    expect_end("OPEN 1", [
      "CALLBACK due",
      "REMEDY cord was repair",
      "WAS affected cord",
      "REVIEW waiting",
    ])
  })
}
