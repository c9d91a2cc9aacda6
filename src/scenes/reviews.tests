// Which cases wait for review, and when REVIEWED may take one off the list.
import tasks
import server/scenarios
import ./hotline {
  bob_opens_case, expect_end, expect_lists, fill_in_and_submit, fill_in_form, miss_three_times,
  promise_call, say, send, sign_in, with_operator,
}

with scenarios

test "contradictory answers wait for review until one is corrected" {
  with_operator(() => {
    _ = say("NEW TS-0001")
    expect say("REVIEWS") == "OK"
    expect say("TELL model K200").ends_with("REVIEW waiting\nOK")
    expect say("REVIEWS")
      == "ITEM 1 unresolved contradiction No unit on record fits answers 1 and 2 together.\nOK"

    _ = say("CORRECT 2 model T10")
    expect say("REVIEWS") == "OK"
    expect say("REVIEWED Fine.").starts_with("ERR no_review")
  })
}

test "a review leaves the verdict alone, and lapses if an answer changes" {
  with_operator(() => {
    waiting = say("NEW KT25*")
    expect say("REVIEWED Sent for a photo.")
      == waiting.replace("waiting", "done ann Sent for a photo.")
    expect say("OPEN 1").contains("REVIEW done")
    expect say("REVIEWS") == "OK"

    _ = say(each("TELL plug eu", "CORRECT 1 serial KT25*7"))
    expect say("REVIEWS").starts_with("ITEM 1 unresolved ambiguous")
  })
}

test "a contradiction isn't taken off the list by a reviewer who hasn't seen it" {
  with_operator(() => {
    _ = say("NEW KT25*")
    sign_in("bob", "bob")
    expect send("bob", "OPEN 1").contains("REASON ambiguous")
    expect say("TELL colour white").contains("REASON contradiction")

    expect send("bob", "REVIEWED Sent for a photo.").starts_with("ERR changed")
    expect say("REVIEWS").starts_with("ITEM 1 unresolved contradiction")

    _ = send("bob", "OPEN 1")
    expect send("bob", "REVIEWED Not our kettle.").ends_with("REVIEW done bob Not our kettle.\nOK")
  })
}

test "a submitted form goes to review if a correction changes its recalls" {
  with_operator(() => {
    fill_in_form("KT25-0777")
    expect say("FORMS") == "OK"
    _ = say("SUBMIT")
    expect say("FORMS") == "ITEM 1 affected cord\nOK" and say("REVIEWS") == "OK"

    _ = say("CORRECT 1 serial KT25-0111")
    expect say("FORMS") == "OK" and say("REVIEWS") == "ITEM 1 unaffected\nOK"

    _ = say("CORRECT 1 serial KT24-3111")
    expect say(each("FORMS", "REVIEWS")) == "ITEM 1 affected handle\nOK"
  })
}

test "a submitted form is held for review while a correction has reopened the questions" {
  with_operator(() => {
    fill_in_and_submit("KT25-0777")
    expect say("CORRECT 1 serial KT25-0?77").contains("FORM held\n")
    expect say(each("REVIEWED", "REVIEWED a\rVERDICT unaffected")).starts_with("ERR text")
    expect say("FORMS") == "OK" and say("REVIEWS") == "ITEM 1 asking #6\nOK"
  })
}

// ## A caller who becomes unreachable

const now_unreachable =
  "ERR changed The caller has become unreachable since you saw the case. OPEN it again."

test "a review is refused until its operator has been shown that the case is unreachable" {
  with_operator(() => {
    promise_call(each("X1", "TS-0001"))
    bob_opens_case(1)
    miss_three_times()
    before = say("OPEN 1")
    for _ in 0..2 {
      expect send("bob", "REVIEWED x") == now_unreachable
      expect send("bob", "REVIEWS").starts_with("ITEM 1 ") and say("OPEN 1") == before
    }

    _ = send("bob", each("OPEN 1", "CALL missed x", "CALLER name Zoë"))
    expect send("bob", "REVIEWED x").ends_with("\nCALLBACK unreachable\nREVIEW done bob x\nOK")
    expect_lists()
  })
}

test "a review goes by what its own connection was shown, and needn't have seen a fourth miss" {
  with_operator(() => {
    _ = say("NEW KT24-4L23")
    promise_call("ZZ1")
    sign_in("second", "ann")
    _ = send("second", "OPEN 2")
    for _ in 0..3 { _ = send("second", "CALL missed x") }

    expect say("REVIEWED seen") == now_unreachable
    expect_lists(reviews: [1, 2])

    _ = say("OPEN 2")
    expect send("second", "CALL missed x").contains("\nCALL 5 ann missed x\n")
    expect_end("REVIEWED wrote", ["CALLBACK unreachable", "REVIEW done ann wrote"])
    expect_lists(reviews: [1])
  })
}

test "a reviewer who was shown CALLBACK unreachable needn't have seen the case due in between" {
  with_operator(() => {
    promise_call("TS-0001")
    miss_three_times()
    bob_opens_case(1)
    expect send("bob", "CALL promised x").ends_with("\nCALLBACK due\nOK")
    for _ in 0..3 { _ = send("bob", "CALL missed x") }

    expect_end("REVIEWED wrote", [
      "CALL 8 bob missed x",
      "CALLBACK unreachable",
      "REVIEW done ann wrote",
    ])
    expect_lists()
  })
}

test "a review is refused for an unseen CALLBACK unreachable only if no other refusal applies" {
  with_operator(() => {
    promise_call("X1")
    bob_opens_case(1)
    miss_three_times()
    expect send("bob", "REVIEWED").starts_with("ERR text ")
    _ = say("REVIEWED Wrote.")
    expect send("bob", "REVIEWED x").starts_with("ERR no_review ")
    _ = say("TELL plug eu")
    expect send("bob", "REVIEWED x").starts_with("ERR changed The case's answers have changed ")
  })
}

test "a review that races the third miss leaves the case waiting, whichever is saved first" {
  with_operator(() => {
    promise_call("X1")
    for _ in 0..2 { _ = say("CALL missed x") }

    bob_opens_case(1)
    (_, reviewed) = simulate(only: [], () => {
      tasks.all(() => say("CALL missed x"), () => send("bob", "REVIEWED x"))
    })

    expect reviewed == now_unreachable
      or reviewed.ends_with("\nCALLBACK due\nREVIEW done bob x\nOK")
    expect_lists(reviews: [1])
  })
}
