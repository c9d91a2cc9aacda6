// These tests run the real main on a simulated network, disk and clock.
import server/scenarios { power_loss, start, write_bytes }

with scenarios

fn with_server(scenario: fn()) {
  scenarios.run(main, settings: ["--listen", "127.0.0.1:8090"], scenario)
}

// Sends a line on the named connection, which stays open. The reply is empty if there wasn't one.
fn send(connection: Str, line: Str) -> Text {
  write_bytes(connection, "{line}\n", 10s).bytes().utf8_lossy().trim_end()
}

test "a case's number isn't used again after a power failure" {
  with_server(() => {
    expect send("ann", "NEW KT0100") == "CASE 1\nOK"
    power_loss()
    start([])
    expect send("bob", "NEW KT0100") == "CASE 2\nOK"
  })
}
