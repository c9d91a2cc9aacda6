// What the marks that an operator types do to a case.
import server/scenarios
import ../samples { kettles_json }
import ./hotline { expect_end, expect_list, expect_lists, restart_on, say, with_operator }

with scenarios

// ## Spans in brackets

test "a span that takes in a recalled kettle doesn't clear it" {
  with_operator(() => {
    expect say("NEW KT24-[2-5]123").contains("SAID 1 serial KT24[2345]123\nASK #5 ")
    expect say("ANSWER [3-4]") == """
      CASE 1
      SAID 1 serial KT24[2345]123
      SAID 2 #5 [34]
      VERDICT affected
      RECALL handle certain replacement The handle can come off. Stop using the kettle.
      FORM needs name contact address
      OK
      """
  })
}

test "a correction can widen a span" {
  with_operator(() => {
    expect say("NEW KT24-[5 - 9]123").contains("SAID 1 serial KT24[56789]123\nVERDICT unaffected\n")
    expect say("CORRECT 1 serial KT24-[0-9]123")
      .contains("SAID 1 serial KT24[0123456789]123\nASK #5 ")
  })
}

test "brackets hold spans of letters or of digits, and single characters" {
  with_operator(() => {
    (typed, shown, verdict) = each(
      ("k[r-u]24-[3-3]123", "K[R/S/T/U]24[3]123", "affected"),
      ("KT24-[0-27]123", "KT24[0127]123", "unaffected"),
      ("KT24-[2/5]123", "KT24[25]123", "unaffected"),
      ("KT24-[2 5]123", "KT24[25]123", "unaffected"),
    )
    expect say("NEW {typed}").contains("SAID 1 serial {shown}\nVERDICT {verdict}\n")
  })
}

test "a stray hyphen or a full stop in brackets is refused, and starts no case" {
  with_operator(() => {
    for listed in ["5-2", "2-", "-5", "2--5", "2/-5", "2-B", "1-3-5", "2..5"] {
      expect say("NEW KT24-[{listed}]123").starts_with("ERR notation ")
    }

    expect say("OPEN 1").starts_with("ERR no_case ")
  })
}

test "a span is one mark, and a refused one adds no answer" {
  with_operator(() => {
    _ = say("NEW KT24-?123")
    expect say("ANSWER [5-2]").starts_with("ERR one_mark ")
    expect say(each("TELL #5 [2-5]", "ANSWER [2-5]")).contains("SAID 2 #5 [2345]\nASK colour ")
  })
}

test "a model can have a span" {
  with_operator(() => {
    _ = say("NEW KT2?-0700")
    expect say("ANSWER K[2-4]00").contains("SAID 2 model K[234]00\nASK colour ")
    expect say("CORRECT 2 model *300").contains("VERDICT affected\nRECALL cord certain ")
  })
}

// ## Words in brackets

test "a word in brackets is refused, and starts no case" {
  with_operator(() => {
    for listed in ["illegible", "worn", "not 2", "2 to 5", "3 or 4", "B D", "A-CX-Z"] {
      expect say("NEW KT24-[{listed}]103").starts_with("ERR notation ")
    }

    expect say("OPEN 1").starts_with("ERR no_case ")
  })
}

test "a word in brackets adds no answer, and corrects none" {
  with_operator(() => {
    _ = say("NEW KT24-?103")
    expect say("ANSWER [unknown]").starts_with("ERR one_mark ")
    expect say("TELL model K[two]00").starts_with("ERR notation ")
    expect say("CORRECT 1 serial KT24-[worn]103").starts_with("ERR notation ")
    expect say("ANSWER [3 4]")
      .contains("\nSAID 1 serial KT24?103\nSAID 2 #5 [34]\nVERDICT affected\n")
  })
}

test "brackets may hold lone letters or overlapping spans, and are plain text in a name or a note" {
  with_operator(() => {
    expect say("NEW KT24-[n/a]103")
      .contains("\nSAID 1 serial KT24[A/N]103\nVERDICT unresolved\nREASON no_record ")
    expect say("TELL colour [white]").starts_with("ERR choice ")
    expect say("CALLER name Jo [surname unclear]").contains("\nCALLER name Jo [surname unclear]\n")
    expect_end("REVIEWED [see photo]", ["REVIEW done ann [see photo]"])

    corrected = say("CORRECT 1 serial KT24-[1-3 3-5]103")
    expect corrected.contains("\nSAID 1 serial KT24[12345]103\nASK #5 ")
    expect not corrected.contains("REVIEW")
  })
}

test "letters in brackets are shown with slashes between them, which can be typed back" {
  with_operator(() => {
    for (typed, shown, verdict) in [
      ("k[r-u]24-3123", "K[R/S/T/U]243123", "affected"),
      ("K[U/T/S/R]24-3123", "K[R/S/T/U]243123", "affected"),
      ("K[R-S/T-U]24-3123", "K[R/S/T/U]243123", "affected"),
      ("KT24-4[O0D]03", "KT244[0D/O]03", "affected"),
      ("KT24-[B8]103", "KT24[8B]103", "unaffected"),
    ] {
      reply = say("NEW {typed}")
      expect reply.contains("\nSAID 1 serial {shown}\nVERDICT {verdict}\n")
      expect say("CORRECT 1 serial {shown}") == reply
    }
  })
}

test "HELP and the advice for bad brackets show a span and a choice of letters" {
  with_operator(() => {
    reply = say(each("HELP", "NEW [worn]", "TELL #5 [worn]"))
    expect reply.contains("[2-5]") and reply.contains("[B/D]")
  })
}

// ## O for zero, and I for one

test "O and I are digits in a serial number, but L isn't, and nor is the end of a span" {
  with_operator(() => {
    expect say("NEW KT24-41O3") == """
      CASE 1
      SAID 1 serial KT2441O3
      VERDICT affected
      RECALL handle certain replacement The handle can come off. Stop using the kettle.
      FORM needs name contact address
      OK
      """
    expect_list("REVIEWS", [])

    expect_end("NEW kt24-i2oo", ["SAID 1 serial KT24I2OO", "VERDICT unaffected"])
    expect say("NEW KT24-4L23").contains("\nVERDICT unresolved\nREASON no_record ")
    expect say("NEW KT24-(O)123").contains("\nSAID 1 serial KT24(O)123\nASK #5 ")
    expect say("NEW KT24-[O-5]123").starts_with("ERR notation ")
    expect say("NEW TS-0001").starts_with("CASE 5\n")
    expect_lists(reviews: [3], unfinished: [1, 4])
  })
}

test "O and I are digits in an answer about a character or the model" {
  with_operator(() => {
    cord = "VERDICT affected\nRECALL cord certain "
    expect say("NEW KT25-1[O5]00").contains("\nSAID 1 serial KT251[5O]00\nASK #6 ")
    expect say("ANSWER o").contains("\nSAID 2 #6 O\n{cord}")
    expect say("TELL #6 0").contains("\nSAID 3 #6 0\n{cord}")
    expect say("CORRECT 3 #6 I")
      .contains("\nSAID 3 #6 I\nVERDICT unresolved\nREASON contradiction ")

    expect say("NEW KT2?-0700").contains("\nASK model ")
    expect say("ANSWER K3OO").contains("\nSAID 2 model K3OO\n{cord}")
    expect_lists(reviews: [1], unfinished: [2])
  })
}

test "O and I aren't digits in a feature's choice, a position or a case's number" {
  with_operator(() => {
    restart_on(kettles_json.replace(`"uk"`, `"110"`))
    _ = say("NEW KT24*")
    expect say("TELL plug iio").starts_with("ERR choice ")
    expect say("TELL #I K").starts_with("ERR topic ")
    expect say("OPEN I").starts_with("ERR number ")
  })
}
