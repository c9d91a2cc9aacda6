// These tests run the real main on a simulated network, disk and clock.
import json
import random
import server/scenarios {
  run_command, send_sigterm, set_disk_fault, start, write_bytes, write_file,
}
import ./model { warnings_for }
import ./samples { kettles_json, moved_json, refund_json }
import ./worlds { draw_crowded_file, draw_file }
import ./scenes/hotline {
  expect_end, expect_list, expect_lists, expect_was, fill_in_and_submit, restart_on, say, send,
  sign_in, tokens, with_operator,
}

with scenarios

// ## Restarts and failures

test "a catalog with a mistake stops the server from starting" {
  (spoiled, place) = each(("KT25-1499", "recalls[1].ranges[1]"), ("ranges", `"bad.json":17`))
  catalog = kettles_json.replace(spoiled, "oops")
  scenarios.run(
    main,
    autostart: false,
    settings: [tokens],
    files: [("bad.json", catalog.bytes)],
    () => {
      result = run_command("--listen 127.0.0.1:8090 --catalog bad.json")
      expect result.exit_code == 2 and result.stderr.contains(place)
    },
  )
}

test "a case that's opened after a recall has grown gets the new verdict" {
  with_operator(() => {
    expect say("NEW KT25-1600").contains("VERDICT unaffected")
    send_sigterm()
    expect write_bytes("ann", "", 1s).bytes() == "BYE The hotline is shutting down.\n"

    write_file("catalog.json", kettles_json.replace("KT25-1499", "KT25-1699"))
    start([])
    sign_in("later")
    expect send("later", "OPEN 1").contains("VERDICT affected")
  })
}

test "a case can be opened after its recall and its features have been renamed" {
  with_operator(() => {
    _ = say("NEW KT24-3*")
    _ = say("TELL colour white")
    send_sigterm()
    write_file("catalog.json", kettles_json.replace("colour", "color").replace("handle", "grip"))
    start([])

    sign_in("later")
    expect send("later", "OPEN 1").contains("REASON no_record No unit on record fits answer 2.")
    expect send("later", "CORRECT 2 color white").contains("RECALL grip certain")
  })
}

// ## A changed catalog

test "when a recall moves, a wrong all-clear and a form that isn't owed both wait for review" {
  with_operator(() => {
    _ = say("NEW KT24-2500")
    fill_in_and_submit("KT24-4123")

    restart_on(moved_json)
    expect say("FORMS") == "OK"
    expect say("REVIEWS") == "ITEM 1 affected handle\nITEM 2 unaffected\nOK"
  })
}

test "a case that was reviewed waits again if a new run changes its verdict" {
  with_operator(() => {
    fill_in_and_submit("KT25-0777")
    _ = say("NEW KT25-2000")
    _ = say("REVIEWED Not ours.")

    restart_on(kettles_json.replace("KT25-0500", "KT25-0800").replace("KT25-1999", "KT25-2999"))
    expect say("FORMS") == "OK" and say("REVIEWS") == "ITEM 1 unaffected\nITEM 2 unaffected\nOK"
    expect say("OPEN 1").contains("VERDICT unaffected\nFORM held\n")
    expect say("OPEN 2")
      == "CASE 2\nSAID 1 serial KT252000\nVERDICT unaffected\n"
        + "CALLBACK unreachable\nWAS unresolved\nREVIEW waiting\nOK"
  })
}

test "another question, reason or certainty reaches the lists, and only lapses a review's note" {
  with_operator(() => {
    expect say("NEW KT24-[38]123").contains("ASK colour")
    expect say("NEW KT24-4*").contains("RECALL cord possible")
    _ = say("NEW KT25-0777")
    expect say("TELL colour white").contains("REASON contradiction")
    _ = say("REVIEWED seen")

    restart_on(kettles_json.replace("colour", "color").replace("KT24-4500", "KT24-4000"))
    expect_list("UNFINISHED", ["1 asking color", "2 affected handle cord"])
    expect_list("REVIEWS", ["3 unresolved no_record No unit on record fits answer 2."])
    expect say("OPEN 2").contains("RECALL cord certain")
    for number in 1..=3 { expect not say("OPEN {number}").contains("WAS") }
  })
}

test "a restart reassesses the cases only if more than the catalog's spacing has changed" {
  with_operator(() => {
    catalog = each(kettles_json, kettles_json.replace("\n", " "), moved_json)
    since = scenarios.checkpoint()
    restart_on(catalog)
    expect since.was_logged("reassessing") == (catalog == moved_json)
  })
}

test "whatever fails during a start on a changed catalog, no case misses the change" {
  set_time_limit(120s)
  with_operator(() => {
    start_seven_cases()
    scenarios.close("ann")
    send_sigterm()
    write_file("catalog.json", moved_json)
    simulate(() => start([]))

    sign_in("ann")
    expect_seven_as_moved()
  })
}

test "a start that can't save the changed cases takes no calls" {
  with_operator(() => {
    start_seven_cases()
    send_sigterm()
    write_file("catalog.json", moved_json)
    set_disk_fault(:full)
    result = run_command("--listen 127.0.0.1:8090 --catalog catalog.json")
    expect result.exit_code == 1 and result.stdout == ""

    set_disk_fault(:ok)
    restart_on(moved_json)
    expect_seven_as_moved()
  })
}

test "after a start that changed only some cases, they all go by the next start's catalog" {
  with_operator(() => {
    for _ in 0..99 { _ = say("NEW KT24-2500") }

    send_sigterm()
    renamed = moved_json.replace("handle", "grip")  // Only a changed case will have this name.
    write_file("catalog.json", renamed)
    set_disk_fault(:slow(1s))
    starting = scenarios.start_command("--listen 127.0.0.1:8090 --catalog catalog.json")
    expect scenarios.becomes_true(1m, () => scenarios.count_writes_containing("grip") > 0)
    starting.signal(:kill)
    set_disk_fault(:ok)

    (catalog, summary) = each((kettles_json, "unaffected"), (renamed, "affected grip"))
    restart_on(catalog)
    reviews = say("REVIEWS")
    waiting = reviews.count("ITEM")
    expect reviews.count(" {summary}\n") == waiting
    if catalog == renamed {
      expect waiting == 99 and say("UNFINISHED") == reviews
    } else {
      expect 0 < waiting < 99 and say("UNFINISHED") == "OK"
    }

    for number in 1..=99 {
      expect say("OPEN {number}").contains("WAS unaffected\n") == reviews.contains("ITEM {number} ")
    }
  })
}

fn start_seven_cases() {
  _ = say("NEW KT24-2500")
  fill_in_and_submit("KT24-4123")
  for serial in ["KT24-[12]500", "KT24-4600", "TS-0001", "ZZ1"] { _ = say("NEW {serial}") }

  _ = say("REVIEWED seen")
  _ = say("NEW KT24-[23]500")
}

fn expect_seven_as_started() {
  expect_list("REVIEWS", [])
  expect_list("FORMS", ["2 affected handle"])
  expect_list("UNFINISHED", ["4 affected handle cord", "7 asking #5"])
  expect_list("UNFINISHED 4", ["7 asking #5"])
  expect say("UNFINISHED x") == say("REVIEWS x") and say("REVIEWS x").starts_with("ERR number")
  for number in 1..=7 { expect not say("OPEN {number}").contains("WAS") }
}

fn expect_moved_lists() {
  expect_list("FORMS", [])
  expect_list("REVIEWS", [
    "1 affected handle", "2 unaffected", "3 asking #5", "4 affected cord", "7 affected handle",
  ])
  expect_list("UNFINISHED", [
    "1 affected handle", "3 asking #5", "4 affected cord", "7 affected handle",
  ])
}

fn expect_later_was_lines() {
  expect_was(2, "affected handle")
  expect_was(3, "unaffected")
  expect_was(4, "affected handle cord")
  expect_was(7, "asking")
}

fn expect_seven_as_moved() {
  expect_moved_lists()
  expect_was(1, "unaffected")
  expect_later_was_lines()
  expect say("OPEN 2").contains("\nFORM held\n")
  expect say("OPEN 5").ends_with("\nVERDICT unaffected\nOK")
  expect say("OPEN 6").ends_with("fits answer 1.\nREVIEW done ann seen\nOK")
  expect_moved_lists()
}

test "seven cases follow a recall that moves and moves back, and only REVIEWED ends a wait" {
  with_operator(() => {
    start_seven_cases()
    expect_seven_as_started()
    restart_on(kettles_json)
    expect_seven_as_started()
    restart_on(moved_json)
    expect_seven_as_moved()

    _ = say("OPEN 3")
    expect say("ANSWER 1")
      .ends_with("\nVERDICT unaffected\nCALLBACK unreachable\nWAS unaffected\nREVIEW waiting\nOK")
    _ = say("OPEN 1")
    expect say("REVIEWED told")
      .ends_with("FORM needs name contact address\nCALLBACK unreachable\nREVIEW done ann told\nOK")
    told = say("TELL colour white")
    expect told.contains("VERDICT affected")
      and told.ends_with(
        "FORM needs name contact address\nCALLBACK unreachable\nREVIEW waiting\nOK"
      )
    expect_end("CALLER contact 555 0100", ["FIELD contact 555 0100", "CALLBACK due"])
    expect_list("FORMS", [])
    expect_list("REVIEWS", ["2 unaffected", "3 unaffected", "4 affected cord", "7 affected handle"])
    expect_list("UNFINISHED", ["1 affected handle", "4 affected cord", "7 affected handle"])

    restart_on(kettles_json)
    expect_list("FORMS", ["2 affected handle"])
    expect_list("REVIEWS", [
      "1 unaffected",
      "2 affected handle",
      "3 unaffected",
      "4 affected handle cord",
      "7 asking #5",
    ])
    expect_was(1, "affected handle")
    expect_later_was_lines()
  })
}

// What the last build without a WAS line saved for `start_seven_cases`.
const earlier_data = embed "../test/earlier-data/"

fn with_saved_data(files: [(Str, [u8])], catalog: Str, scenario: fn()) {
  scenarios.run(main, autostart: false, settings: [tokens], () => {
    for (name, contents) in files { write_file("data/{name}", contents) }

    write_file("catalog.json", catalog)
    start(["--listen", "127.0.0.1:8090", "--catalog", "catalog.json"])
    sign_in("ann")
    scenario()
  })
}

test "the cases that an earlier build saved go by the catalog in use too" {
  is_moved = each(false, true)
  with_saved_data(earlier_data, if is_moved { moved_json } else { kettles_json }, () => {
    if is_moved { expect_seven_as_moved() } else { expect_seven_as_started() }
    expect say("CALLBACKS") == if is_moved { "ITEM 2 unaffected\nOK" } else { "OK" }
  })
}

// What the last build without CALL saved for four cases, after a restart on the moved catalog.
const overturned_data = embed "../test/overturned-data/"

test "a case that an earlier build saved with a WAS line is owed a call" {
  with_saved_data(overturned_data, moved_json, () => {
    expect_list("CALLBACKS", ["1 unaffected", "3 unaffected"])
    expect_end("OPEN 2", ["CALLBACK unreachable", "WAS unaffected", "REVIEW waiting"])
    expect say("OPEN 3") == """
      CASE 3
      SAID 1 serial KT244124
      VERDICT unaffected
      CALLER contact 555-0106
      CALLBACK due
      WAS affected handle
      REVIEW waiting
      OK
      """
    expect say("OPEN 4") == "CASE 4\nSAID 1 serial TS0001\nVERDICT unaffected\nOK"
  })
}

test "that call is owed just once, and stays owed after its WAS line is reviewed" {
  with_saved_data(overturned_data, moved_json, () => {
    for line in ["OPEN 1", "CALL reached told", "OPEN 3", "REVIEWED seen"] { _ = say(line) }

    restart_on(moved_json)
    expect_list("CALLBACKS", ["3 unaffected"])
    expect_end("OPEN 1", ["CALL 1 ann reached told", "WAS affected handle", "REVIEW waiting"])
  })
}

// ## A changed remedy

fn change_a_repair_to_a_refund() {
  fill_in_and_submit("KT25-0700")
  expect say("NEW KT24-4?03").contains("\nRECALL cord possible ")
  third = say("NEW KT24-4103")
  restart_on(kettles_json.replace("Unplug the kettle.", "It can catch fire."))
  expect_lists(forms: [1], unfinished: [2, 3])

  restart_on(refund_json)
  expect_list("CALLBACKS", ["1 affected cord"])
  expect_list("REVIEWS", ["1 affected cord", "2 affected handle cord"])
  expect_list("FORMS", ["1 affected cord"])
  remedy = "REMEDY cord was repair"
  expect_end("OPEN 1", ["CALLBACK due", remedy, "WAS affected cord", "REVIEW waiting"])
  expect_end("OPEN 2", [
    "CALLBACK unreachable",
    remedy,
    "WAS affected handle cord",
    "REVIEW waiting",
  ])
  expect say("OPEN 3") == third
}

fn tell_one_caller_and_change_it_back() {
  for line in ["OPEN 1", "CALL reached told"] { _ = say(line) }

  told = ["CALL 1 ann reached told", "REVIEW done ann seen"]
  expect_end("REVIEWED seen", told)
  restart_on(refund_json)
  expect_end("OPEN 1", told)

  restart_on(kettles_json)
  expect_end("OPEN 1", [
    "CALLBACK due",
    "REMEDY cord was refund",
    "WAS affected cord",
    "REVIEW waiting",
  ])
  expect_end("OPEN 2", ["CALLBACK unreachable", "WAS affected handle cord", "REVIEW waiting"])
}

test "a changed remedy owes a call and a review, with or without a form, but changed advice doesn't" {
  with_operator(() => {
    change_a_repair_to_a_refund()
    tell_one_caller_and_change_it_back()
  })
}

test "REMEDY lines follow the WAS line's recalls, even once the case has left them" {
  with_operator(() => {
    _ = say("NEW KT24-4600")
    restart_on(refund_json.replace("replacement", "voucher"))
    _ = say("OPEN 1")
    expect_end("CORRECT 1 serial TS-0001", [
      "VERDICT unaffected",
      "CALLBACK unreachable",
      "REMEDY handle was replacement",
      "REMEDY cord was repair",
      "WAS affected handle cord",
      "REVIEW waiting",
    ])

    restart_on(refund_json.replace("handle", "grip"))
    expect say("OPEN 1").contains("unreachable\nREMEDY cord was repair\nWAS affected handle cord\n")
  })
}

// What the last build that saved no remedies saved on the example catalog: KT25-0700 with a
// contact, K[ST]24-3123, a KT24-4103 that was corrected to "colour black", and a KT24-3103 that was
// reviewed as unreachable.
const remedyless_data = embed "../test/remedyless-data/"

test "the cases that an earlier build saved have the remedies of this build's first catalog" {
  with_saved_data(remedyless_data, kettles_json, () => {
    expect_lists(unfinished: [1, 2, 4])
    restart_on(refund_json)
    for list in ["REVIEWS", "CALLBACKS"] { expect_list(list, ["1 affected cord"]) }

    expect_end("OPEN 1", ["REMEDY cord was repair", "WAS affected cord", "REVIEW waiting"])
    expect say("OPEN 2").contains("\nSAID 1 serial K[S/T]243123\nVERDICT affected\n")
    _ = say("OPEN 3")
    expect say("CORRECT 1 serial KT24-4103").contains("\nVERDICT affected\n")
    expect_end("OPEN 4", ["CALLBACK unreachable", "REVIEW done ann wrote"])
  })
}

test "they have those remedies even if that start is killed before it reaches them" {
  scenarios.run(main, autostart: false, settings: [tokens], () => {
    for (name, contents) in remedyless_data { write_file("data/{name}", contents) }

    write_file("catalog.json", kettles_json)
    writes = scenarios.count_writes_containing("repair")
    set_disk_fault(:slow(1s))
    starting = scenarios.start_command("--listen 127.0.0.1:8090 --catalog catalog.json")
    expect scenarios.becomes_true(1m, () => scenarios.count_writes_containing("repair") > writes)
    starting.signal(:kill)
    expect not starting.stderr().contains("reassessing")
    set_disk_fault(:ok)

    write_file("catalog.json", refund_json)
    start(["--listen", "127.0.0.1:8090", "--catalog", "catalog.json"])
    sign_in("ann")
    expect_list("CALLBACKS", ["1 affected cord"])
    expect_end("OPEN 1", ["REMEDY cord was repair", "WAS affected cord", "REVIEW waiting"])
  })
}

test "they have those remedies even if that catalog changes their recalls" {
  with_saved_data(earlier_data, moved_json.replace("replacement", "voucher"), () => {
    expect_end("OPEN 2", ["CALLBACK due", "WAS affected handle", "REVIEW waiting"])
    restart_on(moved_json)
    expect_end("OPEN 2", ["REMEDY handle was voucher", "WAS affected handle", "REVIEW waiting"])
  })
}

test "a WAS line that an earlier build saved gets no REMEDY lines" {
  with_saved_data(overturned_data, moved_json, () => {
    restart_on(moved_json.replace("replacement", "voucher"))
    expect_end("OPEN 3", ["CALLBACK due", "WAS affected handle", "REVIEW waiting"])
  })
}

// ## Ranges that miss a serial number

fn warnings_on(catalog: Str) -> List<Text> {
  since = scenarios.checkpoint()
  restart_on(catalog)
  since.log_lines().filter(line => line.starts_with("WARNING recall"))
}

test "every start warns of a run with a misspelt model, and of one that stops short" {
  with_operator(() => {
    misspelt_run = `{"model": "K20", "first": "KT24-4000", "last": "KT24-4999", `
    slips = kettles_json
      .replace(`"KT24-4999", `, `"KT24-3999"}, ` + misspelt_run)
      .replace("KT25-1499", "KT25-2999")
    for _ in 0..2 {
      expect warnings_on(slips) == [
        "WARNING recall handle range 1 misses KT244000",
        "WARNING recall cord range 2 misses KT252000",
      ]
    }

    expect_end("NEW KT24-4103", ["VERDICT unaffected"])
    expect_end("NEW KT2?-2500", ["VERDICT unaffected"])
  })
}

test "a range that's all in one run, or in two, gets no warning" {
  with_operator(() => {
    across_two_runs =
      kettles_json.replace(`"KT24-3000", "last": "KT24-4999"`, `"KT24-3000", "last": "KT24-5999"`)
    expect warnings_on(each(kettles_json, across_two_runs)) == []
  })
}

test "the warnings agree with looking up each serial number of each range" (seed: u64) {
  set_time_limit(120s)
  var rng = random.new(seed)
  with_operator(() => {
    for file in [draw_file(edit rng), draw_crowded_file(edit rng)] {
      expect warnings_on(json.encode(file)) == warnings_for(file)
    }
  })
}

// ## O for zero, and I for one

// What the last build that took O as just a letter saved on the example catalog, for KT25-1[O5]00
// with a contact, KT24-41O3 and KT24-2500.
const lookalike_data = embed "../test/lookalike-data/"

test "an O that an earlier build saved is taken for zero, though the catalog hasn't changed" {
  with_saved_data(lookalike_data, kettles_json, () => {
    expect_list("CALLBACKS", ["1 asking #6"])
    for list in ["REVIEWS", "UNFINISHED"] {
      expect_list(list, ["1 asking #6", "2 affected handle"])
    }

    expect_end("OPEN 1", ["CALLBACK due", "WAS unaffected", "REVIEW waiting"])
    expect_end("OPEN 2", ["CALLBACK unreachable", "WAS unresolved", "REVIEW waiting"])
    expect say("OPEN 3") == "CASE 3\nSAID 1 serial KT242500\nVERDICT unaffected\nOK"
  })
}
