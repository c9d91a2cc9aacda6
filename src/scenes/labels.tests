// What the marks that an operator types do to a case.
import server/scenarios
import ./hotline { say, with_operator }

with scenarios

// ## Spans in brackets

test "a span that takes in a recalled kettle doesn't clear it" {
  with_operator(() => {
    expect say("NEW KT24-[2-5]123").contains("SAID 1 serial KT24[2345]123\nASK #5 ")
    expect say("ANSWER [3-4]") == """
      CASE 1
      SAID 1 serial KT24[2345]123
      SAID 2 #5 [34]
      VERDICT affected
      RECALL handle certain replacement The handle can come off. Stop using the kettle.
      FORM needs name contact address
      OK
      """
  })
}

test "a correction can widen a span" {
  with_operator(() => {
    expect say("NEW KT24-[5 - 9]123").contains("SAID 1 serial KT24[56789]123\nVERDICT unaffected\n")
    expect say("CORRECT 1 serial KT24-[0-9]123")
      .contains("SAID 1 serial KT24[0123456789]123\nASK #5 ")
  })
}

test "brackets hold spans of letters or of digits, and single characters" {
  with_operator(() => {
    (typed, shown, verdict) = each(
      ("k[r-u]24-[3-3]123", "K[R/S/T/U]24[3]123", "affected"),
      ("KT24-[0-27]123", "KT24[0127]123", "unaffected"),
      ("KT24-[2/5]123", "KT24[25]123", "unaffected"),
      ("KT24-[2 5]123", "KT24[25]123", "unaffected"),
    )
    expect say("NEW {typed}").contains("SAID 1 serial {shown}\nVERDICT {verdict}\n")
  })
}

test "a stray hyphen or a full stop in brackets is refused, and starts no case" {
  with_operator(() => {
    for listed in ["5-2", "2-", "-5", "2--5", "2/-5", "2-B", "1-3-5", "2..5"] {
      expect say("NEW KT24-[{listed}]123").starts_with("ERR notation ")
    }

    expect say("OPEN 1").starts_with("ERR no_case ")
  })
}

test "a span is one mark, and a refused one adds no answer" {
  with_operator(() => {
    _ = say("NEW KT24-?123")
    expect say("ANSWER [5-2]").starts_with("ERR one_mark ")
    expect say(each("TELL #5 [2-5]", "ANSWER [2-5]")).contains("SAID 2 #5 [2345]\nASK colour ")
  })
}

test "a model can have a span" {
  with_operator(() => {
    _ = say("NEW KT2?-0700")
    expect say("ANSWER K[2-4]00").contains("SAID 2 model K[234]00\nASK colour ")
    expect say("CORRECT 2 model *300").contains("VERDICT affected\nRECALL cord certain ")
  })
}

// ## Words in brackets

test "a word in brackets is refused, and starts no case" {
  with_operator(() => {
    for listed in ["illegible", "worn", "not 2", "2 to 5", "3 or 4", "B D", "A-CX-Z"] {
      expect say("NEW KT24-[{listed}]103").starts_with("ERR notation ")
    }

    expect say("OPEN 1").starts_with("ERR no_case ")
  })
}

test "a word in brackets adds no answer, and corrects none" {
  with_operator(() => {
    _ = say("NEW KT24-?103")
    expect say("ANSWER [unknown]").starts_with("ERR one_mark ")
    expect say("TELL model K[two]00").starts_with("ERR notation ")
    expect say("CORRECT 1 serial KT24-[worn]103").starts_with("ERR notation ")
    expect say("ANSWER [3 4]")
      .contains("\nSAID 1 serial KT24?103\nSAID 2 #5 [34]\nVERDICT affected\n")
  })
}

test "letters in brackets are shown with slashes between them, which can be typed back" {
  with_operator(() => {
    for (typed, shown, verdict) in [
      ("k[r-u]24-3123", "K[R/S/T/U]243123", "affected"),
      ("K[U/T/S/R]24-3123", "K[R/S/T/U]243123", "affected"),
      ("K[R-S/T-U]24-3123", "K[R/S/T/U]243123", "affected"),
      ("KT24-4[O0D]03", "KT244[0D/O]03", "affected"),
      ("KT24-[B8]103", "KT24[8B]103", "unaffected"),
    ] {
      reply = say("NEW {typed}")
      expect reply.contains("\nSAID 1 serial {shown}\nVERDICT {verdict}\n")
      expect say("CORRECT 1 serial {shown}") == reply
    }
  })
}

test "HELP and the advice for bad brackets show a span and a choice of letters" {
  with_operator(() => {
    reply = say(each("HELP", "NEW [worn]", "TELL #5 [worn]"))
    expect reply.contains("[2-5]") and reply.contains("[B/D]")
  })
}
