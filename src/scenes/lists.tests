// Finding the calls that aren't over, and paging through any list.
import server/scenarios
import ../state { Worklist }
import ./hotline {
  expect_list, fill_in_and_submit, promise_call, say, send, sign_in, with_operator,
}

with scenarios

// ## Unfinished calls

test "a call that drops with a question waiting, or before its form is submitted, can be found" {
  with_operator(() => {
    (serial, summary) = each(("KT24-[23]500", "asking #5"), ("KT24-4600", "affected handle cord"))
    _ = say("NEW {serial}")
    scenarios.close("ann")

    sign_in("bob", "bob")
    expect send("bob", "UNFINISHED") == "ITEM 1 {summary}\nOK"
  })
}

test "a call that's still going on is unfinished until its form is submitted" {
  with_operator(() => {
    _ = say("NEW KT24-[23]500")
    expect say("unfinished") == "ITEM 1 asking #5\nOK"
    for line in ["ANSWER 3", "FORM name Zoë", "FORM contact 555 0100", "FORM address 4 Mill Lane"] {
      _ = say(line)
      expect say("UNFINISHED") == "ITEM 1 affected handle\nOK"
    }

    _ = say("SUBMIT")
    expect say("UNFINISHED") == "OK"
  })
}

test "an unfinished case can be waiting for review too, and a review doesn't finish it" {
  with_operator(() => {
    fill_in_and_submit("KT25-0777")
    _ = say("CORRECT 1 serial KT25-0?77")
    expect say(each("REVIEWS", "UNFINISHED")) == "ITEM 1 asking #6\nOK"

    _ = say("REVIEWED Left a message.")
    expect say("REVIEWS") == "OK" and say("UNFINISHED") == "ITEM 1 asking #6\nOK"
  })
}

// ## Pages

// Each call of `start_case` has to put a case on the list, with this summary.
fn expect_pages(list: Str, summary: Str, start_case: fn()) {
  for _ in 0..101 { start_case() }

  first_page = say(list.lower_ascii())
  expect first_page.count("ITEM") == 100 and first_page.ends_with("MORE 100\nOK")
  expect not say("{list} 1").contains("MORE")
  expect_list("{list} 100", ["101 {summary}"])
  expect say("{list} x") == "ERR number That isn't a number."
}

test "a long list comes in pages" {
  with_operator(() => {
    no_record = "unresolved no_record No unit on record fits answer 1."
    match each(Worklist.all) {
      :reviews => expect_pages("REVIEWS", no_record, () => { _ = say("NEW X1") })
      :forms => expect_pages("FORMS", "affected cord", () => fill_in_and_submit("KT25-0777"))
      :unfinished => expect_pages("UNFINISHED", "asking #5", () => { _ = say("NEW KT24-[23]500") })
      :callbacks => expect_pages("CALLBACKS", "unaffected", () => promise_call("TS-0001"))
    }
  })
}
