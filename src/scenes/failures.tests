// What's kept through crashes, power failures and a bad disk.
import server/scenarios { power_loss, run_command, send_sigterm, set_disk_fault, start, write_file }
import ../samples { kettles_json, moved_json }
import ./hotline {
  fill_in_form, flags, promise_call, restart_on, say, send, sign_in, with_operator,
}
import ./seven_cases { expect_seven_as_moved, start_seven_cases }

with scenarios

// ## During a command

test "a case can be taken up after a power failure, and its number isn't used again" {
  with_operator(() => {
    _ = say("NEW KT24*")
    before = say("TELL colour black")
    power_loss()
    start([])
    sign_in("bob", "bob")
    expect send("bob", "OPEN 1") == before
    expect send("bob", "NEW *").starts_with("CASE 2\n")
  })
}

test "an answer that can't be saved isn't confirmed, and can be given again" {
  with_operator(() => {
    _ = say("NEW KT24-?123")
    set_disk_fault(:full)
    expect say("ANSWER 8").starts_with("ERR not_saved")
    expect say("OPEN 1").contains("SAID 1 serial KT24?123\nASK #5")
    set_disk_fault(:ok)
    expect say("ANSWER 8") == "CASE 1\nSAID 1 serial KT24?123\nSAID 2 #5 8\nVERDICT unaffected\nOK"
  })
}

fn say_with_faults(line: Str) -> Text {
  reply = simulate(() => say(line))

  // If the connection broke before the reply, a slow disk may still be saving the change.
  if reply == "" { scenarios.wait(1m) }
  reply
}

test "whatever fails, a change is saved whole or not at all, and a confirmed one is kept" {
  with_operator(() => {
    fill_in_form("KT25-0777")
    before = say("OPEN 1")
    (request, after) = each(
      ("SUBMIT", before.replace("FORM ready", "FORM submitted")),
      (
        "CORRECT 1 serial TS-0001",
        "CASE 1\nSAID 1 serial TS0001\nVERDICT unaffected\n"
          + "CALLER name Zoë Park\nCALLER contact 555 0100\nOK",
      ),
    )
    reply = say_with_faults(request)

    sign_in("later")
    saved = send("later", "OPEN 1")
    expect saved == after or (saved == before and not reply.ends_with("OK"))
    expect saved == before or not reply.starts_with("ERR not_saved")
    expect send("later", "FORMS").contains("ITEM 1") == saved.contains("FORM submitted")
  })
}

test "whatever fails, a confirmed case is kept, and its number isn't given to another" {
  with_operator(() => {
    reply = say_with_faults("NEW TS-0001")

    sign_in("later")
    saved = send("later", "OPEN 1")
    is_saved = saved == "CASE 1\nSAID 1 serial TS0001\nVERDICT unaffected\nOK"
    expect is_saved or (saved.starts_with("ERR no_case") and not reply.ends_with("OK"))
    expect not (is_saved and reply.starts_with("ERR not_saved"))
    expect send("later", "NEW X1").starts_with(if is_saved { "CASE 2\n" } else { "CASE 1\n" })
  })
}

test "whatever fails, a try or a contact is saved with all that follows from it, or not at all" {
  set_time_limit(120s)
  with_operator(() => {
    promise_call("TS-0001")
    _ = say("CALL missed x")
    before = say("CALL missed x")
    (request, replaced, replacement) = each(
      (
        "CALL missed x",
        "CALLBACK due",
        "CALL 4 ann missed x\nCALLBACK unreachable\nREVIEW waiting",
      ),
      ("CALL reached x", "CALLBACK due", "CALL 4 ann reached x"),
      ("CALLER contact 555 0199", "555 0100", "555 0199"),
    )
    reply = say_with_faults(request)

    sign_in("later")
    saved = send("later", "OPEN 1")
    expect saved == before.replace(replaced, replacement)
      or (saved == before and not reply.ends_with("OK"))
    expect saved == before or not reply.starts_with("ERR not_saved")
    expect send("later", "CALLBACKS").contains("ITEM 1") == saved.contains("CALLBACK due")
    expect send("later", "REVIEWS").contains("ITEM 1") == saved.contains("CALLBACK unreachable")
  })
}

// ## During a start on a changed catalog

test "whatever fails during a start on a changed catalog, no case misses the change" {
  set_time_limit(120s)
  with_operator(() => {
    start_seven_cases()
    scenarios.close("ann")
    send_sigterm()
    write_file("catalog.json", moved_json)
    simulate(() => start([]))

    sign_in("ann")
    expect_seven_as_moved()
  })
}

test "a start that can't save the changed cases takes no calls" {
  with_operator(() => {
    start_seven_cases()
    send_sigterm()
    write_file("catalog.json", moved_json)
    set_disk_fault(:full)
    result = run_command(flags)
    expect result.exit_code == 1 and result.stdout == ""

    set_disk_fault(:ok)
    restart_on(moved_json)
    expect_seven_as_moved()
  })
}

test "after a start that changed only some cases, they all go by the next start's catalog" {
  with_operator(() => {
    for _ in 0..99 { _ = say("NEW KT24-2500") }

    send_sigterm()
    renamed = moved_json.replace("handle", "grip")  // Only a changed case will have this name.
    write_file("catalog.json", renamed)
    set_disk_fault(:slow(1s))
    starting = scenarios.start_command(flags)
    expect scenarios.becomes_true(1m, () => scenarios.count_writes_containing("grip") > 0)
    starting.signal(:kill)
    set_disk_fault(:ok)

    (catalog, summary) = each((kettles_json, "unaffected"), (renamed, "affected grip"))
    restart_on(catalog)
    reviews = say("REVIEWS")
    waiting = reviews.count("ITEM")
    expect reviews.count(" {summary}\n") == waiting
    if catalog == renamed {
      expect waiting == 99 and say("UNFINISHED") == reviews
    } else {
      expect 0 < waiting < 99 and say("UNFINISHED") == "OK"
    }

    for number in 1..=99 {
      expect say("OPEN {number}").contains("WAS unaffected\n") == reviews.contains("ITEM {number} ")
    }
  })
}
