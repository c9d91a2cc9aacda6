// Promising a call, and recording each try until the caller is reached.
import tasks
import server/scenarios
import ../samples { kettles_json, moved_json }
import ./hotline {
  bob_opens_case, expect_end, expect_list, expect_lists, miss_three_times, numbers_on, promise_call,
  restart_on, say, send, sign_in, with_operator,
}

with scenarios

test "a caller who's reached while a question is waiting stays owed until they hear a verdict" {
  with_operator(() => {
    expect say("NEW KT24-[23]500").starts_with("CASE 1\n")
    expect say("CALL promised tonight").starts_with("ERR no_contact ")
    _ = say("CALLER contact 555-0102")
    expect_end("CALL promised tonight", ["CALL 1 ann promised tonight", "CALLBACK due"])
    expect_list("CALLBACKS", ["1 asking #5"])
    expect_end("CALL reached not home yet", ["CALL 2 ann reached not home yet", "CALLBACK due"])
    expect say("ANSWER 3") == """
      CASE 1
      SAID 1 serial KT24[23]500
      SAID 2 #5 3
      VERDICT affected
      RECALL handle certain replacement The handle can come off. Stop using the kettle.
      FORM needs name address
      FIELD contact 555-0102
      CALL 1 ann promised tonight
      CALL 2 ann reached not home yet
      CALLBACK due
      OK
      """
    expect_end("CALL reached told", ["CALL 3 ann reached told"])
    expect_lists(unfinished: [1])
  })
}

test "CALL gets the first refusal that applies, which changes nothing" {
  with_operator(() => {
    for line in ["CALL", "CALL rang", "CALL name x"] {
      expect say(line) == "ERR field CALL takes promised, missed or reached, and then a note."
    }

    for note in ["", "a\rOK", "x".repeat(501)] {
      expect say("CALL missed {note}").starts_with("ERR text ")
    }

    expect say("CALL missed x").starts_with("ERR no_case ")
    before = say("NEW TS-0001")
    expect say(each("CALL missed x", "CALL reached x")).starts_with("ERR no_call ")
    expect say("CALL promised x").starts_with("ERR no_contact ")
    expect say("OPEN 1") == before
  })
}

test "a try is refused until its operator has seen a new answer or contact, but not a new name" {
  with_operator(() => {
    promise_call("TS-0001")
    bob_opens_case(1)
    change = each("CALLER name Zoë", "CALLER contact 555 0199", "CORRECT 1 serial KT25-0777")
    _ = say(change)

    kind = each("missed", "reached")
    if change != "CALLER name Zoë" {
      for _ in 0..2 {
        expect send("bob", "CALL {kind} x")
          .starts_with("ERR changed The case's answers or contact ")
      }

      _ = send("bob", "OPEN 1")
    }

    expect send("bob", "CALL {kind} x").contains("\nCALL 2 bob {kind} x\n")
  })
}

test "a caller is reached once their corrected verdict is seen, and the form has the new contact" {
  with_operator(() => {
    promise_call("ZZ1")
    miss_three_times()
    for line in ["REVIEWED wrote", "CALL missed x", "CALLER contact 555-0104"] { _ = say(line) }

    sign_in("second")
    _ = send("second", "OPEN 1")
    _ = send("second", "CORRECT 1 serial KT24-4123")
    expect say("CALL reached told").starts_with("ERR changed ")
    _ = say("OPEN 1")
    expect_end("CALL reached told", ["CALL 6 ann reached told"])

    _ = say("FORM name N1")
    _ = say("FORM address A1")
    expect say("SUBMIT").contains("\nFORM submitted\nFIELD name N1\nFIELD contact 555-0104\n")
    expect_lists(forms: [1])
  })
}

test "a case keeps its latest 20 calls, under the numbers that they were given" {
  with_operator(() => {
    _ = say("NEW TS-0001")
    _ = say("CALLER contact 555 0100")
    var entries = List<Text>()
    for number in 1..=23 {
      entries.push("CALL {number} ann promised n{number}")
      shown = entries.last_items(20).join("\n")
      expect_end("CALL promised n{number}", ["CALLER contact 555 0100", shown, "CALLBACK due"])
    }
  })
}

test "the third miss makes a case unreachable, until the count goes back to zero" {
  with_operator(() => {
    (serial, line) = each(
      ("TS-0001", "CALL promised x"),
      ("TS-0001", "CALLER contact 555-0100"),
      ("KT25-0777", "FORM contact 555 0199"),
      ("KT24-[23]500", "CALL reached x"),
    )
    promise_call(serial)
    listed = say("CALLBACKS")
    expect listed.starts_with("ITEM 1 ")
    miss_three_times()
    expect say("CALLBACKS") == "OK" and say("REVIEWS") == listed

    expect_end(line, ["CALLBACK due"])
    expect say("CALLBACKS") == listed and say("REVIEWS") == "OK"
    miss_three_times()
  })
}

test "the third miss lapses a review, but a fourth miss or another contact doesn't" {
  with_operator(() => {
    _ = say("NEW KT24-3500")
    expect say("NEW ZZ1").starts_with("CASE 2\n")
    for line in ["CALLER contact 555-0103", "REVIEWED seen", "CALL promised x", "CALL missed x"] {
      _ = say(line)
    }

    expect_end("CALL missed x", ["CALLBACK due", "REVIEW done ann seen"])
    expect_end("CALL missed x", ["CALLBACK unreachable", "REVIEW waiting"])
    expect_lists(reviews: [2], unfinished: [1])
    for line in ["REVIEWED wrote", "CALL missed x", "CALLER contact 555-0103"] {
      expect_end(line, ["CALLBACK unreachable", "REVIEW done ann wrote"])
    }

    expect_end("CALLER contact 555-0104", ["CALLBACK due", "REVIEW done ann wrote"])
    expect_lists(callbacks: [2], unfinished: [1])
  })
}

test "a review, a form or an answer leaves a case unreachable, and the answer lapses the review" {
  with_operator(() => {
    promise_call("KT25-0777")
    miss_three_times()
    for line in [
      "REVIEWED Wrote.",
      "FORM contact 555 0100",
      "CALLER name Zoë",
      "FORM address x",
      "SUBMIT",
    ] {
      expect_end(line, ["CALLBACK unreachable", "REVIEW done ann Wrote."])
    }

    expect_end("TELL plug eu", ["CALLBACK unreachable", "REVIEW waiting"])
  })
}

test "three misses that are recorded at once all count" {
  with_operator(() => {
    promise_call("TS-0001")
    for connection in ["second", "third"] { bob_opens_case(1, connection) }

    replies = simulate(only: [], () => {
      tasks.map(["ann", "second", "third"], name => send(name, "CALL missed {name}"))
    })

    expect replies.map(reply => reply.count(" missed ")).sorted() == [1, 2, 3]
    expect say("CALLBACKS") == "OK" and say("REVIEWS") == "ITEM 1 unaffected\nOK"
  })
}

test "a caller who's reached during a correction stays owed, unless the call was saved first" {
  with_operator(() => {
    promise_call("TS-0001")
    bob_opens_case(1)
    (reached, corrected) = simulate(only: [], () => {
      tasks.all(
        () => say("CALL reached All clear."),
        () => send("bob", "CORRECT 1 serial KT25-0777"),
      )
    })

    is_owed = corrected.contains("CALLBACK due")
    expect reached.contains(if is_owed { "ERR changed " } else { "\nVERDICT unaffected\n" })
    expect corrected.contains("\nVERDICT affected\n") and say("OPEN 1") == corrected
    expect say("CALLBACKS") == if is_owed { "ITEM 1 affected cord\nOK" } else { "OK" }
  })
}

// ## When the catalog changes

test "each change of verdict owes a call and forgets the misses, even under an earlier WAS line" {
  with_operator(() => {
    promise_call("KT24-2500")
    restart_on(moved_json)
    _ = say("OPEN 1")
    miss_three_times()
    if each(false, true) { expect not say("CALL reached x").contains("CALLBACK") }
    expect_list("CALLBACKS", [])

    restart_on(kettles_json)
    expect_list("CALLBACKS", ["1 unaffected"])
    expect_end("OPEN 1", ["CALLBACK due", "WAS unaffected", "REVIEW waiting"])
  })
}

test "a lesser change of catalog owes no call, and keeps the misses" {
  with_operator(() => {
    expect say("NEW KT24-4*").contains("RECALL cord possible")
    promise_call("KT24-4*")
    miss_three_times()

    restart_on(kettles_json.replace("KT24-4500", "KT24-4000"))
    expect say("OPEN 1").contains("RECALL cord certain") and not say("OPEN 1").contains("CALLBACK")
    expect_end("OPEN 2", ["CALLBACK unreachable", "REVIEW waiting"])
  })
}

// Starts four cases, and then restarts on `moved_json`.
fn move_the_recall_under_four_cases() {
  // Case 1 becomes affected, and has a contact.
  for line in ["NEW KT24-2500", "CALLER contact 555-0101", "CALLER name N1"] { _ = say(line) }

  // Case 2 stays affected, and its caller has been reached.
  promise_call("KT24-[23]500")
  for line in ["ANSWER 3", "CALL reached told"] { _ = say(line) }

  // Case 3 becomes unaffected. Its caller has been reached, and its form submitted.
  promise_call("KT24-4123")
  for line in ["CALL reached told", "FORM name N3", "FORM address A3", "SUBMIT"] { _ = say(line) }

  // Case 4 becomes affected, and has no contact.
  expect say("NEW KT24-2600").starts_with("CASE 4\n")
  restart_on(moved_json)
}

test "a recall that moves owes a call to just the callers whose verdicts it changes" {
  with_operator(() => {
    move_the_recall_under_four_cases()
    expect_list("CALLBACKS", ["1 affected handle", "3 unaffected"])
    expect numbers_on("REVIEWS") == [1, 3, 4]
    expect_end("OPEN 1", [
      "FORM needs address",
      "FIELD name N1",
      "FIELD contact 555-0101",
      "CALLBACK due",
      "WAS unaffected",
      "REVIEW waiting",
    ])
    expect say("OPEN 4").contains("\nCALLBACK unreachable\n")
    expect not say("OPEN 2").contains("CALLBACK")
  })
}

test "a review ends no call that's owed, and a call ends no review, even after a restart" {
  with_operator(() => {
    move_the_recall_under_four_cases()
    _ = say("OPEN 1")
    expect_end("REVIEWED seen", ["CALLBACK due", "REVIEW done ann seen"])
    _ = say("OPEN 3")
    expect say("CALLER contact 555-0105")
      .contains("\nFORM held\nFIELD name N3\nFIELD contact 555-0105\n")
    expect_end("CALL reached told", [
      "CALL 3 ann reached told",
      "WAS affected handle",
      "REVIEW waiting",
    ])
    _ = say("OPEN 4")
    expect say("CALL missed x").starts_with("ERR no_contact ")
    expect say("CALL reached rang us").contains("\nCALL 1 ann reached rang us\n")

    restart_on(moved_json)
    expect numbers_on("CALLBACKS") == [1] and numbers_on("REVIEWS") == [3, 4]
    for number in [3, 4] { expect not say("OPEN {number}").contains("CALLBACK") }
  })
}

test "a recall that moves back owes a call again, even after a review or a call" {
  with_operator(() => {
    move_the_recall_under_four_cases()
    for line in [
      "OPEN 1", "REVIEWED seen", "OPEN 3", "CALL reached x", "OPEN 4", "CALL reached x",
    ] {
      expect say(line).ends_with("OK")
    }

    restart_on(kettles_json)
    expect_list("CALLBACKS", ["1 unaffected", "3 affected handle"])
    expect say("OPEN 4").contains("\nCALLBACK unreachable\n")

    // The change of catalog is no entry in the log, and a full log keeps the WAS line.
    _ = say("OPEN 1")
    for _ in 1..=20 { _ = say("CALL promised x") }

    entries = List.filled_by(20, index => "CALL {index + 2} ann promised x").join("\n")
    expect_end("CALL promised x", [
      "CALLER contact 555-0101",
      entries,
      "CALLBACK due",
      "WAS affected handle",
      "REVIEW waiting",
    ])
  })
}
