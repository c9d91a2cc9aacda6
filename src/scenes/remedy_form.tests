// Filling in and submitting the remedy form, which also holds the caller's details.
import tasks
import server/scenarios
import ./hotline {
  bob_opens_case, expect_end, expect_lists, fill_in_and_submit, fill_in_form, say, send,
  with_operator,
}

with scenarios

test "an affected appliance's form is submitted once it's complete, and can still be mended" {
  with_operator(() => {
    _ = say("NEW KT25-0777")
    expect say("FORM name Ann").ends_with("FORM needs contact address\nFIELD name Ann\nOK")
    expect say("SUBMIT").starts_with("ERR incomplete")
    expect say("FORM age 40").starts_with("ERR field")
    expect say(each("FORM name", "FORM name a\rOK")).starts_with("ERR text")

    fill_in_form("KT25-0777")
    expect say("SUBMIT") == """
      CASE 2
      SAID 1 serial KT250777
      VERDICT affected
      RECALL cord certain repair The cord can overheat. Unplug the kettle.
      FORM submitted
      FIELD name Zoë Park
      FIELD contact 555 0100
      FIELD address 4 Mill Lane
      OK
      """
    expect say("FORM address 5 Mill Lane").ends_with("FIELD address 5 Mill Lane\nOK")
    expect say("SUBMIT").starts_with("ERR submitted")
  })
}

test "a case that isn't affected has no form, even if one was filled in before a correction" {
  with_operator(() => {
    fill_in_form("KT25-0777")
    expect not say("CORRECT 1 serial {each("TS-0001", "KT25-0?77", "KT25*", "X1")}")
      .contains("FORM")
    expect say(each("SUBMIT", "FORM name Ann")).starts_with("ERR no_form")
  })
}

test "a submitted form is held while a correction leaves the appliance unaffected" {
  with_operator(() => {
    fill_in_form("KT25-0777")
    submitted = say("SUBMIT")
    expect say("CORRECT 1 serial KT25-0111").contains("VERDICT unaffected\nFORM held\n")
    expect say("CORRECT 1 serial KT25-0777") == submitted
  })
}

test "a hidden form keeps its address, and a held form's address can't be mended" {
  with_operator(() => {
    for line in ["NEW KT25-0777", "FORM address A1"] { _ = say(line) }

    expect_end("CORRECT 1 serial TS-0001", ["VERDICT unaffected"])
    for line in ["CALLER name N", "CALLER contact C"] { _ = say(line) }

    fields = "FIELD name N\nFIELD contact C\nFIELD address A1"
    expect_end("CORRECT 1 serial KT25-0777", ["FORM ready", fields])
    for line in ["SUBMIT", "CORRECT 1 serial TS-0001"] { _ = say(line) }

    expect say("FORM address A2").starts_with("ERR no_form ")
    expect_end("OPEN 1", ["FORM held", fields, "REVIEW waiting"])
  })
}

test "two cases for one appliance may each submit a form" {
  with_operator(() => {
    for _ in 0..2 { fill_in_and_submit("KT25-0777") }

    expect say("FORMS") == "ITEM 1 affected cord\nITEM 2 affected cord\nOK"
    expect say("REVIEWS") == "OK"
  })
}

test "when two operators submit a form at once, only one does" {
  with_operator(() => {
    fill_in_form("KT25-0777")
    bob_opens_case(1)
    replies = simulate(only: [], () => tasks.map(["ann", "bob"], name => send(name, "SUBMIT")))
    expect replies.count(reply => reply.contains("FORM submitted")) == 1
    expect replies.count(reply => reply.starts_with("ERR submitted")) == 1
  })
}

test "a form that's submitted during a correction and a change of address loses neither" {
  with_operator(() => {
    fill_in_form("KT25-0777")
    for connection in ["second", "third"] { bob_opens_case(1, connection) }

    (submitted, corrected, moved) = simulate(
      only: [],
      () => tasks.all(
        () => say("SUBMIT"),
        () => send("second", "CORRECT 1 serial KT25-0111"),
        () => send("third", "FORM address 5 Mill Lane"),
      ),
    )
    expect corrected.contains("VERDICT unaffected")
    for reply in [submitted, moved] {
      expect reply.contains("VERDICT affected") or reply.starts_with("ERR no_form")
    }

    expect say("FORMS") == "OK"
    expect say("REVIEWS").contains("ITEM 1") == submitted.ends_with("OK")
    restored = say("CORRECT 1 serial KT25-0777")
    expect restored.contains("FORM submitted") == submitted.ends_with("OK")
    expect restored.contains("5 Mill Lane") == moved.ends_with("OK")
  })
}

// ## The caller's details

test "any case takes the caller's details, which become its form's" {
  with_operator(() => {
    before = say("NEW {each("TS-0001", "KT24-[23]500", "X1")}")
    _ = say("caller CONTACT  555 0100 ")
    details = "CALLER name Zoë Park\nCALLER contact 555 0100\n"
    after = say("CALLER Name Zoë Park")
    expect after.contains(details) and after.replace(details, "") == before
    expect say("SUBMIT").starts_with("ERR no_form ")
    expect say("CORRECT 1 serial KT25-0777")
      .ends_with("kettle.\nFORM needs address\nFIELD name Zoë Park\nFIELD contact 555 0100\nOK")
  })
}

test "CALLER is refused for its field, then its text, then for want of a case" {
  with_operator(() => {
    expect say(each("CALLER", "CALLER address", "CALLER age 40"))
      == "ERR field CALLER takes name or contact, and then the text."
    expect say("FORM age 40") == "ERR field The form's fields are name, contact and address."
    for text in ["", "a\rOK", "x".repeat(501)] {
      expect say("CALLER name {text}").starts_with("ERR text ")
    }

    expect say("CALLER name {"x".repeat(500)}").starts_with("ERR no_case ")
  })
}

test "taking a cleared caller's details opens no form, owes no call and puts them on no list" {
  with_operator(() => {
    expect say("CALLER name N1").starts_with("ERR no_case ")
    _ = say("NEW KT24-2500")
    _ = say("CALLER contact 555-0101")
    expect say("CALLER name N1") == """
      CASE 1
      SAID 1 serial KT242500
      VERDICT unaffected
      CALLER name N1
      CALLER contact 555-0101
      OK
      """
    expect say("FORM name N1").starts_with("ERR no_form ")
    expect say("CALLER address A1").starts_with("ERR field ")
    expect say("CALL rang x").starts_with("ERR field ")
    expect say("CALL promised").starts_with("ERR text ")
    expect say("CALL reached x").starts_with("ERR no_call ")
    expect_lists()
  })
}
