// Signing in, the limits on a connection, and lines that are mistyped.
import server/scenarios { write_bytes }
import ../calls { CallKind }
import ./hotline { say, send, sign_in, with_operator, with_server }

with scenarios

test "nothing runs on a connection that doesn't begin with a valid token" {
  with_server(() => {
    first_line = each("NEW KT0100", "LOGIN wrong", "LOGIN", "")
    reply = write_bytes("stranger", "{first_line}\nNEW KT0100\n", 1s)
    expect reply.bytes() == "ERR sign_in Begin with LOGIN and your token.\n"
    expect reply.is_closed()

    sign_in("ann")
    expect send("ann", "NWE KT0100").starts_with("ERR unknown")
    expect send("ann", "NEW KT0100").starts_with("CASE 1\n")
  })
}

test "QUIT or a line that's too long ends the connection" {
  with_operator(() => {
    (line, farewell) = each(("QUIT", "OK\n"), ("?".repeat(2_000), "BYE The line was too long.\n"))
    reply = write_bytes("ann", "{line}\nHELP\n", 5s)
    expect reply.bytes() == farewell and reply.is_closed()
  })
}

test "a line may have 1,024 bytes, and no more" {
  with_operator(() => {
    expect say("NEW TS-0001".pad_end(1_024)).contains("VERDICT unaffected")
    expect say("NEW TS-0001".pad_end(1_025)) == "BYE The line was too long."
  })
}

test "a connection is closed after 30 idle minutes, and not before" {
  with_operator(() => {
    scenarios.wait(29m)
    expect say("NEW TS-0001").starts_with("CASE 1\n")
    scenarios.wait(31m)
    reply = write_bytes("ann", "", 1s)
    expect reply.bytes() == "BYE The connection was idle for too long.\n" and reply.is_closed()
  })
}

test "HELP lists the commands, and a line that isn't text is refused" {
  with_operator(() => {
    expect write_bytes("ann", [0xff, '\n'], 1s).bytes().starts_with("ERR unknown")
    help = say("help")
    expect help.starts_with("HELP NEW serial") and help.contains("[2-5]")
    for usage in ["UNFINISHED [after]", "CALLER field text", "CALLBACKS [after]"] {
      expect help.contains("\nHELP {usage} ")
    }

    for kind in CallKind.all { expect help.contains("\nHELP CALL {kind.name} note ") }
  })
}

test "an operator whose terminal doesn't send UTF-8 is told so" {
  with_operator(() => {
    _ = say("NEW KT25-0777")
    latin_e: List<u8> = [0xeb]
    expect say(concat(["FORM name Zo", latin_e])).contains("UTF-8")
    expect not say("OPEN 1").contains("FIELD")
  })
}

// ## The current case

test "after a refused NEW or OPEN, answers don't go into the previous case" {
  with_operator(() => {
    first = say("NEW TS-0001")
    expect say(each("NEW **", "OPEN 7", "OPEN x")).starts_with("ERR")
    expect say("TELL colour steel").starts_with("ERR no_case")
    expect say("OPEN 1") == first
  })
}

test "after a NEW with a pasted dash or a tab, the next caller's answer doesn't clear the last one" {
  with_operator(() => {
    first = say("NEW KT24-?123")
    windows_dash: List<u8> = [0x96]
    garbled = each(concat(["NEW KT25", windows_dash, "0777"]), copy "NEW\tKT25-0777".bytes)
    expect say(garbled).starts_with("ERR unknown")
    expect say("TELL colour black").starts_with("ERR no_case")
    expect say("OPEN 1") == first
  })
}

test "a mistyped command that doesn't begin with NEW or OPEN keeps the current case" {
  with_operator(() => {
    _ = say("NEW KT24-?123")
    expect say("NWE TS-0001").starts_with("ERR unknown")
    expect say("ANSWER 8").starts_with("CASE 1\n")
  })
}
