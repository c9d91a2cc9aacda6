// Asking questions, answering them and correcting the answers.
import tasks
import server/scenarios
import ./hotline { bob_opens_case, expect_end, say, send, with_operator }

with scenarios

// ## Questions and answers

test "the hotline asks until it has a verdict" {
  with_operator(() => {
    expect say("NEW KT24-(8)123")
      .ends_with("ASK #5 Counting letters and digits, what is character 5?\nOK")
    expect say("ANSWER [38]")
      .ends_with("ASK colour What colour is the body? (white, black, steel, other)\nOK")
    expect say("ANSWER green").starts_with("ERR choice")

    (colour, verdict) = each(
      ("white", "VERDICT affected\n"),
      ("black", "VERDICT unaffected\n"),
      ("steel", "VERDICT unresolved\nREASON contradiction"),
      ("other", "VERDICT unresolved\nREASON no_record"),
      ("?", "VERDICT unresolved\nREASON ambiguous"),
    )
    expect say("ANSWER {colour}").contains("SAID 2 #5 [38]\nSAID 3 colour {colour}\n{verdict}")
    expect say("ANSWER white").starts_with("ERR no_question")
  })
}

test "what's known of the model can settle a worn label" {
  with_operator(() => {
    _ = say("new kt24-[38]1*")
    expect say("tell  colour  White\r") == """
      CASE 1
      SAID 1 serial KT24[38]1*
      SAID 2 colour white
      VERDICT affected
      RECALL handle certain replacement The handle can come off. Stop using the kettle.
      FORM needs name contact address
      OK
      """

    _ = say("NEW *3100")
    expect say("TELL model T1?")
      == "CASE 2\nSAID 1 serial *3100\nSAID 2 model T1?\nVERDICT unaffected\nOK"
    expect say("NEW KT26-0001").ends_with(
      "VERDICT unresolved\nREASON no_record No unit on record fits answer 1.\nREVIEW waiting\nOK"
    )
  })
}

test "the model question says how to write part of a name, since without * it's the whole name" {
  with_operator(() => {
    expect say("NEW KT2?-0700")
      .ends_with("\nASK model What is the model? Write * for a part that's missing.\nOK")
    expect say("ANSWER 300").contains("VERDICT unresolved\nREASON no_record ")
  })
}

test "whichever part of a model is missing, answering as the question says gets the true verdict" {
  with_operator(() => {
    (model, colour, verdict) = each(("K200", "white", "unaffected"), ("K300", "steel", "affected"))
    for from in 0..model.size {
      for to in from + 1..=model.size {
        // This operator knows only the notation that the question gives.
        gap = if say("NEW KT2?-0700").contains("*") { "*" } else { "" }
        var reply = say("ANSWER {model[..from]}{gap}{model[to..]}")
        if reply.contains("ASK colour ") { reply = say("ANSWER {colour}") }
        expect reply.contains("VERDICT {verdict}\n")
      }
    }
  })
}

test "a label that has lost its start is counted from the end" {
  with_operator(() => {
    _ = say("NEW *??00")
    expect say("TELL model K200")
      .contains("ASK #-4 Counting letters and digits back from the end, what is character 4?")
    expect say("ANSWER 4").contains("Stop using the kettle.\nRECALL cord possible repair")
  })
}

test "a character that the caller can't tell may be asked for again, counted from the end" {
  with_operator(() => {
    _ = say("NEW KT24-?123")
    expect say("ANSWER ?").contains("\nSAID 2 #5 ?\nASK colour ")
    expect say("TELL serial *?123").contains("\nASK #-4 ")
    expect say("ANSWER 3").contains("\nSAID 4 #-4 3\nVERDICT affected\n")
  })
}

test "an answer is to the question that its operator saw" {
  with_operator(() => {
    expect say("NEW KT24-????").contains("ASK #5")
    bob_opens_case(1)
    expect send("bob", "CORRECT 1 serial KT25-0???").contains("ASK #6")
    expect say("ANSWER 0").contains("SAID 2 #5 0\nASK #6")
  })
}

test "when two operators add to a case at once, the verdict takes in both answers" {
  with_operator(() => {
    _ = say("NEW KT24*")
    bob_opens_case(1)
    _ = simulate(only: [], () => {
      tasks.all(() => say("TELL colour black"), () => send("bob", "TELL colour white"))
    })

    expect say("OPEN 1").contains("REASON contradiction No unit on record fits answers 2 and 3")
  })
}

// ## Corrections

test "correcting an answer leaves the case as if it had been right at the start" {
  with_operator(() => {
    _ = say("NEW KT24-3123")
    expect say("TELL colour black")
      .contains("REASON contradiction No unit on record fits answers 1 and 2 together.\n")
    corrected = say("CORRECT 1 serial KT24-8123")
    expect corrected.contains("VERDICT unaffected")

    _ = say("NEW KT24-8123")
    expect say("TELL colour black") == corrected.replace("CASE 1", "CASE 2")
  })
}

test "if an answer was put under the wrong topic, correcting it reopens that question" {
  with_operator(() => {
    _ = say("NEW KT25-??00")
    _ = say("TELL #5 1")
    expect say("CORRECT 2 #6 1").contains("SAID 2 #6 1\nASK #5")
  })
}

test "an answer about a character stands when the serial number is retyped" {
  with_operator(() => {
    _ = say("NEW KT24-?123")
    _ = say("ANSWER 8")
    expect say("CORRECT 1 serial KT24-??23").ends_with("SAID 2 #5 8\nVERDICT unaffected\nOK")
  })
}

test "an answer can be taken back, and a refused correction changes nothing" {
  with_operator(() => {
    _ = say("NEW KT24-3123")
    before = say("TELL colour black")
    expect say("CORRECT {each(0, 3)} colour white").starts_with("ERR no_answer")
    expect say("CORRECT 99999999999999999999 colour white").starts_with("ERR number")
    expect say("CORRECT 2 colour whte").starts_with("ERR choice")
    expect say("OPEN 1") == before
    expect say("CORRECT 2 colour ?").contains("SAID 2 colour ?\nVERDICT affected\n")
  })
}

test "a correction with the wrong number doesn't put a colour in place of the serial number" {
  with_operator(() => {
    _ = say("NEW KT24-4103")
    refusal = say("CORRECT 1 colour black")
    expect refusal.starts_with("ERR other_topic ") and refusal.contains("check the number")

    _ = say("TELL colour ?")
    before = say("TELL plug uk")
    for line in ["1 colour black", "3 colour black", "2 serial KT24-4104"] {
      expect say("CORRECT {line}") == refusal
    }

    expect say("CORRECT 1 colour pink").starts_with("ERR choice ")
    expect say("CORRECT 9 colour black").starts_with("ERR no_answer ")
    expect say("OPEN 1") == before
    expect say("CORRECT 3 model K200")
      .contains("\nSAID 1 serial KT244103\nSAID 2 colour ?\nSAID 3 model K200\nVERDICT affected\n")
    _ = say("TELL colour ?")
    expect say("CORRECT 2 colour black").contains("\nVERDICT unresolved\nREASON contradiction ")
  })
}

test "a ? counts as an answer on its topic, and each position is a topic of its own" {
  with_operator(() => {
    for line in ["NEW ?", "TELL #5 ?", "TELL plug uk"] { _ = say(line) }

    expect say(each("CORRECT 1 model K200", "CORRECT 3 #5 4")).starts_with("ERR other_topic ")
    expect say("CORRECT 3 #-4 4").contains("\nSAID 1 serial ?\nSAID 2 #5 ?\nSAID 3 #-4 4\n")
  })
}

test "serial ? counts as a second serial number, so a correction may replace the first" {
  with_operator(() => {
    for line in ["NEW KT24-4103", "TELL serial ?"] { _ = say(line) }

    expect say("CORRECT 1 colour black")
      == "CASE 1\nSAID 1 colour black\nSAID 2 serial ?\nVERDICT unaffected\nOK"
    expect say("CORRECT 2 plug uk").starts_with("ERR other_topic ")
    expect_end("CORRECT 2 serial KT24-4103", [
      "VERDICT unresolved",
      "REASON contradiction No unit on record fits answers 1 and 2 together.",
      "REVIEW waiting",
    ])
  })
}

test "when two operators each replace one of two serial numbers at once, one is kept" {
  with_operator(() => {
    _ = say("NEW KT24-4103")
    _ = say("TELL serial KT24-4*")
    bob_opens_case(1)
    (first, second) = simulate(only: [], () => {
      tasks.all(() => say("CORRECT 1 colour white"), () => send("bob", "CORRECT 2 plug uk"))
    })

    expect first.starts_with("ERR other_topic ") != second.starts_with("ERR other_topic ")
    saved = say("OPEN 1")
    expect saved.count(" serial ") == 1 and saved.contains("\nVERDICT affected\n")
  })
}
