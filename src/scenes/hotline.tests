// What the scenes share. A scene runs the real main on a simulated network, disk and clock. Ann is
// the operator, and Bob joins her where it takes two.
import server/scenarios { start, write_bytes, write_file }
import ../main
import ../samples { kettles_json }

// ## The server

const tokens = "TOKENS=ann:ann-0123456789abcdef,bob:bob-0123456789abcdef"

pub const flags = "--listen 127.0.0.1:8090 --catalog catalog.json"

// The disk is empty, and the scene starts the server itself. Don't start it inside `simulate`,
// which waits for it to listen only under `with_server`.
pub fn with_stopped_server(scenario: fn()) {
  scenarios.run(main.main, autostart: false, settings: [tokens], scenario)
}

pub fn with_server(scenario: fn()) {
  scenarios.run(
    main.main,
    settings: "{flags} {tokens}".words().list(),
    files: [("catalog.json", kettles_json.bytes)],
    scenario,
  )
}

// Starts the server, with Ann signed in.
pub fn with_operator(scenario: fn()) {
  with_server(() => {
    sign_in("ann")
    scenario()
  })
}

// Stops the server first, if it's running.
pub fn start_on(catalog: Str) {
  write_file("catalog.json", catalog)
  start(flags.words().map(word => "{word}"))
}

// Ann is signed in again afterwards.
pub fn restart_on(catalog: Str) {
  scenarios.close("ann")
  start_on(catalog)
  sign_in("ann")
}

// ## What operators do

// Sends a line on the named connection, which stays open. The reply is empty if there wasn't one.
pub fn send(connection: Str, line: [u8]) -> Text {
  write_bytes(connection, concat([line, "\n"]), 10s).bytes().utf8_lossy().trim_end()
}

// Sends a line on Ann's connection.
pub fn say(line: [u8]) -> Text { send("ann", line) }

pub fn sign_in(connection: Str, operator: Str = "ann") {
  expect send(connection, "LOGIN {operator}-0123456789abcdef") == "HELLO {operator}\nOK"
}

pub fn bob_opens_case(number: Int, connection: Str = "bob") {
  sign_in(connection, "bob")
  expect send(connection, "OPEN {number}").starts_with("CASE {number}\n")
}

// Ann starts a case, and leaves its form ready to submit.
pub fn fill_in_form(serial: Str) {
  _ = say("NEW {serial}")
  _ = say("FORM name Zoë Park")
  _ = say("FORM contact 555 0100")
  expect say("FORM address 4 Mill Lane").contains("FORM ready\n")
}

pub fn fill_in_and_submit(serial: Str) {
  fill_in_form(serial)
  expect say("SUBMIT").contains("FORM submitted")
}

// Ann starts a case, and leaves it due for a call.
pub fn promise_call(serial: Str) {
  _ = say("NEW {serial}")
  _ = say("CALLER contact 555 0100")
  expect say("call PROMISED  After six. ")
    .contains("CALL 1 ann promised After six.\nCALLBACK due\n")
}

pub fn miss_three_times() {
  for _ in 0..2 { expect say("CALL missed x").contains("\nCALLBACK due\n") }

  third = say("CALL missed x")
  expect third.contains("\nCALLBACK unreachable\n") and third.ends_with("\nREVIEW waiting\nOK")
}

// ## What they're shown

// Ann sends the line, and her reply has these lines just before its OK.
pub fn expect_end(line: Str, lines: [Str]) {
  expect say(line).ends_with("\n{lines.join("\n")}\nOK")
}

pub fn expect_was(number: Int, was: Str) {
  expect say("OPEN {number}").ends_with("\nWAS {was}\nREVIEW waiting\nOK")
}

pub fn expect_list(command: Str, items: [Str]) {
  expect say(command) == items.map(item => "ITEM {item}\n").join("") + "OK"
}

// Each argument has the numbers of the cases on that list.
pub fn expect_lists(
  callbacks: [Int] = [],
  reviews: [Int] = [],
  forms: [Int] = [],
  unfinished: [Int] = [],
) {
  expect numbers_on("CALLBACKS") == callbacks and numbers_on("REVIEWS") == reviews
  expect numbers_on("FORMS") == forms and numbers_on("UNFINISHED") == unfinished
}

pub fn numbers_on(list: Str) -> List<Int> {
  reply = say(list)
  expect reply.ends_with("OK")
  reply.lines().filter_map(line => line.words().get(1)?.to_int())
}
