// Promising a call, and recording each try until the caller is reached.
import tasks
import server/scenarios
import ./hotline {
  bob_opens_case, expect_end, miss_three_times, promise_call, say, send, with_operator,
}

with scenarios

test "CALL gets the first refusal that applies, which changes nothing" {
  with_operator(() => {
    for line in ["CALL", "CALL rang", "CALL name x"] {
      expect say(line) == "ERR field CALL takes promised, missed or reached, and then a note."
    }

    for note in ["", "a\rOK", "x".repeat(501)] {
      expect say("CALL missed {note}").starts_with("ERR text ")
    }

    expect say("CALL missed x").starts_with("ERR no_case ")
    before = say("NEW TS-0001")
    expect say(each("CALL missed x", "CALL reached x")).starts_with("ERR no_call ")
    expect say("CALL promised x").starts_with("ERR no_contact ")
    expect say("OPEN 1") == before
  })
}

test "a try is refused until its operator has seen a new answer or contact, but not a new name" {
  with_operator(() => {
    promise_call("TS-0001")
    bob_opens_case(1)
    change = each("CALLER name Zoë", "CALLER contact 555 0199", "CORRECT 1 serial KT25-0777")
    _ = say(change)

    kind = each("missed", "reached")
    if change != "CALLER name Zoë" {
      for _ in 0..2 {
        expect send("bob", "CALL {kind} x")
          .starts_with("ERR changed The case's answers or contact ")
      }

      _ = send("bob", "OPEN 1")
    }

    expect send("bob", "CALL {kind} x").contains("\nCALL 2 bob {kind} x\n")
  })
}

test "a case keeps its latest 20 calls, under the numbers that they were given" {
  with_operator(() => {
    _ = say("NEW TS-0001")
    _ = say("CALLER contact 555 0100")
    var entries = List<Text>()
    for number in 1..=23 {
      entries.push("CALL {number} ann promised n{number}")
      shown = entries.last_items(20).join("\n")
      expect_end("CALL promised n{number}", ["CALLER contact 555 0100", shown, "CALLBACK due"])
    }
  })
}

test "the third miss makes a case unreachable, until the count goes back to zero" {
  with_operator(() => {
    (serial, line) = each(
      ("TS-0001", "CALL promised x"),
      ("TS-0001", "CALLER contact 555-0100"),
      ("KT25-0777", "FORM contact 555 0199"),
      ("KT24-[23]500", "CALL reached x"),
    )
    promise_call(serial)
    listed = say("CALLBACKS")
    expect listed.starts_with("ITEM 1 ")
    miss_three_times()
    expect say("CALLBACKS") == "OK" and say("REVIEWS") == listed

    expect_end(line, ["CALLBACK due"])
    expect say("CALLBACKS") == listed and say("REVIEWS") == "OK"
    miss_three_times()
  })
}

test "a review, a form or an answer leaves a case unreachable, and the answer lapses the review" {
  with_operator(() => {
    promise_call("KT25-0777")
    miss_three_times()
    for line in [
      "REVIEWED Wrote.",
      "FORM contact 555 0100",
      "CALLER name Zoë",
      "FORM address x",
      "SUBMIT",
    ] {
      expect_end(line, ["CALLBACK unreachable", "REVIEW done ann Wrote."])
    }

    expect_end("TELL plug eu", ["CALLBACK unreachable", "REVIEW waiting"])
  })
}

test "three misses that are recorded at once all count" {
  with_operator(() => {
    promise_call("TS-0001")
    for connection in ["second", "third"] { bob_opens_case(1, connection) }

    replies = simulate(only: [], () => {
      tasks.map(["ann", "second", "third"], name => send(name, "CALL missed {name}"))
    })

    expect replies.map(reply => reply.count(" missed ")).sorted() == [1, 2, 3]
    expect say("CALLBACKS") == "OK" and say("REVIEWS") == "ITEM 1 unaffected\nOK"
  })
}

test "a caller who's reached during a correction stays owed, unless the call was saved first" {
  with_operator(() => {
    promise_call("TS-0001")
    bob_opens_case(1)
    (reached, corrected) = simulate(only: [], () => {
      tasks.all(
        () => say("CALL reached All clear."),
        () => send("bob", "CORRECT 1 serial KT25-0777"),
      )
    })

    is_owed = corrected.contains("CALLBACK due")
    expect reached.contains(if is_owed { "ERR changed " } else { "\nVERDICT unaffected\n" })
    expect corrected.contains("\nVERDICT affected\n") and say("OPEN 1") == corrected
    expect say("CALLBACKS") == if is_owed { "ITEM 1 affected cord\nOK" } else { "OK" }
  })
}
