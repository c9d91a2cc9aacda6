// Seven cases that the scenes about restarts share, and what `moved_json` does to them.
//
//   1  unaffected                        becomes affected
//   2  affected, with a submitted form   becomes unaffected
//   3  unaffected                        gets a question
//   4  affected by two recalls           loses one
//   5  unaffected                        stays as it is
//   6  unresolved and reviewed           stays as it is
//   7  has a question waiting            becomes affected
import ./hotline { expect_list, expect_was, fill_in_and_submit, say }

pub fn start_seven_cases() {
  _ = say("NEW KT24-2500")
  fill_in_and_submit("KT24-4123")
  for serial in ["KT24-[12]500", "KT24-4600", "TS-0001", "ZZ1"] { _ = say("NEW {serial}") }

  _ = say("REVIEWED seen")
  _ = say("NEW KT24-[23]500")
}

pub fn expect_seven_as_started() {
  expect_list("REVIEWS", [])
  expect_list("FORMS", ["2 affected handle"])
  expect_list("UNFINISHED", ["4 affected handle cord", "7 asking #5"])
  expect_list("UNFINISHED 4", ["7 asking #5"])
  expect say("UNFINISHED x") == say("REVIEWS x") and say("REVIEWS x").starts_with("ERR number")
  for number in 1..=7 { expect not say("OPEN {number}").contains("WAS") }
}

pub fn expect_seven_as_moved() {
  expect_moved_lists()
  expect_was(1, "unaffected")
  expect_was_lines_after_case_1()
  expect say("OPEN 2").contains("\nFORM held\n")
  expect say("OPEN 5").ends_with("\nVERDICT unaffected\nOK")
  expect say("OPEN 6").ends_with("fits answer 1.\nREVIEW done ann seen\nOK")
  expect_moved_lists()
}

fn expect_moved_lists() {
  expect_list("FORMS", [])
  expect_list("REVIEWS", [
    "1 affected handle", "2 unaffected", "3 asking #5", "4 affected cord", "7 affected handle",
  ])
  expect_list("UNFINISHED", [
    "1 affected handle", "3 asking #5", "4 affected cord", "7 affected handle",
  ])
}

// These cases keep their first WAS lines until they're reviewed.
pub fn expect_was_lines_after_case_1() {
  expect_was(2, "affected handle")
  expect_was(3, "unaffected")
  expect_was(4, "affected handle cord")
  expect_was(7, "asking")
}
