// These tests run the real main on a simulated network, disk and clock.
import server/scenarios { power_loss, start, write_bytes }
import ./samples { kettles_json }

with scenarios

const tokens = "TOKENS=ann:ann-0123456789abcdef,bob:bob-0123456789abcdef"

fn with_server(scenario: fn()) {
  scenarios.run(
    main,
    settings: ["--listen", "127.0.0.1:8090", "--catalog", "catalog.json", tokens],
    files: [("catalog.json", kettles_json.bytes)],
    scenario,
  )
}

// Sends a line on the named connection, which stays open. The reply is empty if there wasn't one.
fn send(connection: Str, line: Str) -> Text {
  write_bytes(connection, "{line}\n", 10s).bytes().utf8_lossy().trim_end()
}

fn sign_in(connection: Str, operator: Str = "ann") {
  expect send(connection, "LOGIN {operator}-0123456789abcdef") == "HELLO {operator}\nOK"
}

test "nothing runs on a connection that doesn't begin with a valid token" {
  with_server(() => {
    first_line = each("NEW KT0100", "LOGIN wrong", "LOGIN", "")
    reply = write_bytes("stranger", "{first_line}\nNEW KT0100\n", 1s)
    expect reply.bytes() == "ERR sign_in Begin with LOGIN and your token.\n"
    expect reply.is_closed()

    sign_in("ann")
    expect send("ann", "NWE KT0100").starts_with("ERR unknown")
    expect send("ann", "NEW KT0100").starts_with("CASE 1\n")
  })
}

test "a case's number isn't used again after a power failure" {
  with_server(() => {
    sign_in("ann")
    expect send("ann", "NEW KT0100") == "CASE 1\nOK"
    power_loss()
    start([])
    sign_in("bob", "bob")
    expect send("bob", "NEW KT0100") == "CASE 2\nOK"
  })
}
