// What a start on another catalog does to the saved cases.
import server/scenarios { send_sigterm, start, write_bytes, write_file }
import ../samples { kettles_json, moved_json, refund_json }
import ./hotline {
  expect_end, expect_list, expect_lists, expect_was, fill_in_and_submit, restart_on, say, send,
  sign_in, with_operator,
}
import ./seven_cases {
  expect_seven_as_moved, expect_seven_as_started, expect_was_lines_after_case_1, start_seven_cases,
}

with scenarios

test "a case that's opened after a recall has grown gets the new verdict" {
  with_operator(() => {
    expect say("NEW KT25-1600").contains("VERDICT unaffected")
    send_sigterm()
    expect write_bytes("ann", "", 1s).bytes() == "BYE The hotline is shutting down.\n"

    write_file("catalog.json", kettles_json.replace("KT25-1499", "KT25-1699"))
    start([])
    sign_in("later")
    expect send("later", "OPEN 1").contains("VERDICT affected")
  })
}

test "a case can be opened after its recall and its features have been renamed" {
  with_operator(() => {
    _ = say("NEW KT24-3*")
    _ = say("TELL colour white")
    send_sigterm()
    write_file("catalog.json", kettles_json.replace("colour", "color").replace("handle", "grip"))
    start([])

    sign_in("later")
    expect send("later", "OPEN 1").contains("REASON no_record No unit on record fits answer 2.")
    expect send("later", "CORRECT 2 color white").contains("RECALL grip certain")
  })
}

test "when a recall moves, a wrong all-clear and a form that isn't owed both wait for review" {
  with_operator(() => {
    _ = say("NEW KT24-2500")
    fill_in_and_submit("KT24-4123")

    restart_on(moved_json)
    expect say("FORMS") == "OK"
    expect say("REVIEWS") == "ITEM 1 affected handle\nITEM 2 unaffected\nOK"
  })
}

test "a case that was reviewed waits again if a new run changes its verdict" {
  with_operator(() => {
    fill_in_and_submit("KT25-0777")
    _ = say("NEW KT25-2000")
    _ = say("REVIEWED Not ours.")

    restart_on(kettles_json.replace("KT25-0500", "KT25-0800").replace("KT25-1999", "KT25-2999"))
    expect say("FORMS") == "OK" and say("REVIEWS") == "ITEM 1 unaffected\nITEM 2 unaffected\nOK"
    expect say("OPEN 1").contains("VERDICT unaffected\nFORM held\n")
    expect say("OPEN 2")
      == "CASE 2\nSAID 1 serial KT252000\nVERDICT unaffected\n"
        + "CALLBACK unreachable\nWAS unresolved\nREVIEW waiting\nOK"
  })
}

test "another question, reason or certainty reaches the lists, and only lapses a review's note" {
  with_operator(() => {
    expect say("NEW KT24-[38]123").contains("ASK colour")
    expect say("NEW KT24-4*").contains("RECALL cord possible")
    _ = say("NEW KT25-0777")
    expect say("TELL colour white").contains("REASON contradiction")
    _ = say("REVIEWED seen")

    restart_on(kettles_json.replace("colour", "color").replace("KT24-4500", "KT24-4000"))
    expect_list("UNFINISHED", ["1 asking color", "2 affected handle cord"])
    expect_list("REVIEWS", ["3 unresolved no_record No unit on record fits answer 2."])
    expect say("OPEN 2").contains("RECALL cord certain")
    for number in 1..=3 { expect not say("OPEN {number}").contains("WAS") }
  })
}

test "a restart reassesses the cases only if more than the catalog's spacing has changed" {
  with_operator(() => {
    catalog = each(kettles_json, kettles_json.replace("\n", " "), moved_json)
    since = scenarios.checkpoint()
    restart_on(catalog)
    expect since.was_logged("reassessing") == (catalog == moved_json)
  })
}

test "seven cases follow a recall that moves and moves back, and only REVIEWED ends a wait" {
  with_operator(() => {
    start_seven_cases()
    expect_seven_as_started()
    restart_on(kettles_json)
    expect_seven_as_started()
    restart_on(moved_json)
    expect_seven_as_moved()

    _ = say("OPEN 3")
    expect say("ANSWER 1")
      .ends_with("\nVERDICT unaffected\nCALLBACK unreachable\nWAS unaffected\nREVIEW waiting\nOK")
    _ = say("OPEN 1")
    expect say("REVIEWED told")
      .ends_with("FORM needs name contact address\nCALLBACK unreachable\nREVIEW done ann told\nOK")
    told = say("TELL colour white")
    expect told.contains("VERDICT affected")
      and told.ends_with(
        "FORM needs name contact address\nCALLBACK unreachable\nREVIEW waiting\nOK"
      )
    expect_end("CALLER contact 555 0100", ["FIELD contact 555 0100", "CALLBACK due"])
    expect_list("FORMS", [])
    expect_list("REVIEWS", ["2 unaffected", "3 unaffected", "4 affected cord", "7 affected handle"])
    expect_list("UNFINISHED", ["1 affected handle", "4 affected cord", "7 affected handle"])

    restart_on(kettles_json)
    expect_list("FORMS", ["2 affected handle"])
    expect_list("REVIEWS", [
      "1 unaffected",
      "2 affected handle",
      "3 unaffected",
      "4 affected handle cord",
      "7 asking #5",
    ])
    expect_was(1, "affected handle")
    expect_was_lines_after_case_1()
  })
}

// ## A changed remedy

test "a changed remedy owes a call and a review, with or without a form, but changed advice doesn't" {
  with_operator(() => {
    fill_in_and_submit("KT25-0700")
    expect say("NEW KT24-4?03").contains("\nRECALL cord possible ")
    third = say("NEW KT24-4103")
    restart_on(kettles_json.replace("Unplug the kettle.", "It can catch fire."))
    expect_lists(forms: [1], unfinished: [2, 3])

    restart_on(refund_json)
    expect_list("CALLBACKS", ["1 affected cord"])
    expect_list("REVIEWS", ["1 affected cord", "2 affected handle cord"])
    expect_list("FORMS", ["1 affected cord"])
    remedy = "REMEDY cord was repair"
    expect_end("OPEN 1", ["CALLBACK due", remedy, "WAS affected cord", "REVIEW waiting"])
    expect_end("OPEN 2", [
      "CALLBACK unreachable",
      remedy,
      "WAS affected handle cord",
      "REVIEW waiting",
    ])
    expect say("OPEN 3") == third
  })
}

test "a remedy that changes back gets a REMEDY line only on a case that was reviewed in between" {
  with_operator(() => {
    fill_in_and_submit("KT25-0700")
    _ = say("NEW KT24-4?03")
    restart_on(refund_json)
    for line in ["OPEN 1", "CALL reached told"] { _ = say(line) }

    told = ["CALL 1 ann reached told", "REVIEW done ann seen"]
    expect_end("REVIEWED seen", told)
    restart_on(refund_json)
    expect_end("OPEN 1", told)

    restart_on(kettles_json)
    expect_end("OPEN 1", [
      "CALLBACK due",
      "REMEDY cord was refund",
      "WAS affected cord",
      "REVIEW waiting",
    ])
    expect_end("OPEN 2", ["CALLBACK unreachable", "WAS affected handle cord", "REVIEW waiting"])
  })
}

test "once a changed remedy is reviewed, a later answer doesn't send its form back to review" {
  with_operator(() => {
    fill_in_and_submit("KT25-0700")
    restart_on(refund_json)
    for line in ["OPEN 1", "REVIEWED seen"] { _ = say(line) }

    told = say("TELL plug eu")
    expect told.contains("\nFORM submitted\n") and told.ends_with("\nCALLBACK due\nOK")
    expect_list("REVIEWS", [])
    for list in ["FORMS", "CALLBACKS"] { expect_list(list, ["1 affected cord"]) }
  })
}

test "REMEDY lines follow the WAS line's recalls, even once the case has left them" {
  with_operator(() => {
    _ = say("NEW KT24-4600")
    restart_on(refund_json.replace("replacement", "voucher"))
    _ = say("OPEN 1")
    expect_end("CORRECT 1 serial TS-0001", [
      "VERDICT unaffected",
      "CALLBACK unreachable",
      "REMEDY handle was replacement",
      "REMEDY cord was repair",
      "WAS affected handle cord",
      "REVIEW waiting",
    ])

    restart_on(refund_json.replace("handle", "grip"))
    expect say("OPEN 1").contains("unreachable\nREMEDY cord was repair\nWAS affected handle cord\n")
  })
}
