// A slow model of the whole hotline, which is a plain list of cases. It knows only five serial
// numbers and seven catalogs, and calls none of the code that it's compared with.
import ../calls { CallKind }
import ../forms { Field }
import ../samples { kettles_json, moved_json, refund_json }

// No unit fits two of these serial numbers.
pub table Kettle | serial: Str {
  bad_cord       | "KT250777"
  bad_both       | "KT244777"
  sound          | "TS0001"
  worn           | "KT24[23]500"
  unrecorded     | "X1"
}

// The catalogs that the server may be started on.
pub type Edition =
  | example
  | moved
  | ids_swapped
  | toasters_recalled
  | toasters_renumbered
  | cord_refunded
  | both_refunded

pub fn Edition.json(self) -> Text {
  match self {
    :example => kettles_json
    :moved => moved_json
    :ids_swapped =>
      kettles_json.replace("cord", "@").replace("handle", "cord").replace("@", "handle")
    :toasters_recalled =>
      kettles_json.replace("KT25-0500", "TS-0000").replace("KT25-1499", "TS-0999")
    :toasters_renumbered => kettles_json.replace("TS-0000", "X0").replace("TS-7999", "X9")
    :cord_refunded => refund_json
    :both_refunded => refund_json.replace("replacement", "refund")
  }
}

table remedy_in(edition: Edition, recall: Str) -> Str {
  :both_refunded | _      => "refund"
  :cord_refunded | "cord" => "refund"
  :ids_swapped   | "cord" => "replacement"
  :ids_swapped   | _      => "repair"
  _              | "cord" => "repair"
  _              | _      => "replacement"
}

// What a list says of a case that has just this serial number.
table look_up(edition: Edition, kettle: Kettle) -> Str {
  :moved               | :bad_both   => "affected cord"
  :moved               | :worn       => "affected handle"
  :ids_swapped         | :bad_cord   => "affected handle"
  :ids_swapped         | :bad_both   => "affected cord handle"
  :toasters_recalled   | :bad_cord   => "unaffected"
  :toasters_recalled   | :sound      => "affected cord"
  :toasters_renumbered | :sound      => "unresolved"
  :toasters_renumbered | :unrecorded => "unaffected"
  _                    | :bad_cord   => "affected cord"
  _                    | :bad_both   => "affected handle cord"
  _                    | :sound      => "unaffected"
  _                    | :worn       => "asking #5"
  _                    | :unrecorded => "unresolved"
}

pub type Desk = ann | bob
pub type Few = Int where 1 <= it <= 3

pub type Command =
  | new(Kettle)
  | open(Few)
  | tell(Kettle)
  | correct(answer: Few, kettle: Kettle)
  | form(field: Field, value: Few)
  | submit
  | caller(field: Field, value: Few)
  | call(CallKind)
  | reviewed

pub fn Command.line(self) -> Text {
  match self {
    :new(kettle) => "NEW {kettle.serial}"
    :open(number) => "OPEN {number}"
    :tell(kettle) => "TELL serial {kettle.serial}"
    :correct(number, kettle) => "CORRECT {number} serial {kettle.serial}"
    :form(field, value) => "FORM {field.name} {value}"
    :submit => "SUBMIT"
    :caller(field, value) => "CALLER {field.name} {value}"
    :call(kind) => "CALL {kind.name} Rang."
    :reviewed => "REVIEWED Seen."
  }
}

// What a case was before a catalog changed it.
pub data Was { edition: Edition, verdict: Text, recalls: List<Text> }

fn Was.lines(self, now: Edition) -> List<Text> {
  changed = @recalls.filter(recall => remedy_in(@edition, recall) != remedy_in(now, recall))
  var lines = changed.map(recall => "REMEDY {recall} was {remedy_in(@edition, recall)}")
  lines.push("WAS {@verdict} {@recalls.join(" ")}".trim())
  lines
}

pub data PlainCase {
  edition: Edition,
  said: List<Kettle>,
  fields: [Few?; 3] = [none; 3],
  submitted_for: List<Text>? = none,
  reviewer: Desk? = none,
  was: Was? = none,
  call_lines: List<Text> = [],
  is_owed: Bool = false,
  misses: Int = 0,
}

// How the case's ITEM line goes on after its number.
fn PlainCase.summary(self) -> Text {
  for index, kettle in @said {
    if look_up(@edition, kettle) == "unresolved" {
      return "unresolved no_record No unit on record fits answer {index + 1}."
    }

    if kettle != @said[0] {
      return "unresolved contradiction No unit on record fits answers 1 and {index + 1} together."
    }
  }

  look_up(@edition, @said[0])
}

fn PlainCase.verdict(self) -> Text { @summary().cut(' ').0 }
fn PlainCase.is_affected(self) -> Bool { @verdict() == "affected" }
fn PlainCase.is_asking(self) -> Bool { @verdict() == "asking" }

fn PlainCase.contact(self) -> Few? { @fields[Int(Field.contact)] }
fn PlainCase.is_unreachable(self) -> Bool { @is_owed and (@contact() is none or @misses >= 3) }

fn PlainCase.recalls(self) -> List<Text> {
  summary = @summary()
  (summary.strip_prefix("affected") else "").words().map(id => "{id}")
}

fn PlainCase.is_on(self, list: Str) -> Bool {
  if list == "UNFINISHED" {
    return @is_asking() or (@is_affected() and @submitted_for is none)
  }

  if list == "FORMS" { return @is_affected() and @submitted_for is not none }
  if list == "CALLBACKS" { return @is_owed and not @is_unreachable() }
  if @is_unreachable() and @reviewer is none { return true }
  is_stale = @submitted_for is some(ids) and ids.sorted() != @recalls().sorted()
  @was is not none or (@reviewer is none and (@verdict() == "unresolved" or is_stale))
}

fn PlainCase.restart_on(edit self, edition: Edition) {
  before = copy self
  @edition = edition
  has_new_remedy =
    @recalls().any(recall => remedy_in(edition, recall) != remedy_in(before.edition, recall))
  if @summary() != before.summary() or has_new_remedy { @reviewer = none }
  if @verdict() != before.verdict()
      or @recalls().sorted() != before.recalls().sorted()
      or has_new_remedy {
    @is_owed = true
    @misses = 0
    if @was is none {
      @was = Was { edition: before.edition, verdict: before.verdict(), recalls: before.recalls() }
    }
  }
}

// Returns the refusal, if there is one. `seen` is the case as this desk was last shown it.
fn PlainCase.run(edit self, desk: Desk, seen: PlainCase, command: Command) -> Text? {
  before = copy self
  match command {
    :new(_) | :open(_) => {}
    :tell(kettle) => @said.push(kettle)
    :correct(number, _) if number > @said.size => return "no_answer"
    :correct(number, kettle) => @said[number - 1] = kettle
    :form(_, _) | :submit if not @is_affected() => return "no_form"
    :form(field, value) | :caller(field, value) => @fields[Int(field)] = value
    :submit if @submitted_for is not none => return "submitted"
    :submit if @fields.has(none) => return "incomplete"
    :submit => @submitted_for = @recalls()
    :call(:missed) | :call(:reached) if not @is_owed => return "no_call"
    :call(:promised) | :call(:missed) if @contact() is none => return "no_contact"
    :call(:missed) | :call(:reached) if seen.said != @said or seen.contact() != @contact() =>
      return "changed"
    :call(kind) => {
      @call_lines.push("CALL {@call_lines.size + 1} {desk.name} {kind.name} Rang.")
      if kind is :promised { @is_owed = true }
      if kind is :reached and not @is_asking() { @is_owed = false }
    }
    :reviewed if not @is_on("REVIEWS") => return "no_review"
    :reviewed if seen.said != @said => return "changed"
    :reviewed if @is_unreachable() and not seen.is_unreachable() => return "changed"
    :reviewed => {
      @reviewer = desk
      @was = none
    }
  }

  if command is :tell(_) | :correct(_, _) { @reviewer = none }
  if command is :call(:missed) { @misses += 1 }
  if command is :call(:promised) | :call(:reached) or @contact() != before.contact() { @misses = 0 }
  if @is_unreachable() and not before.is_unreachable() { @reviewer = none }
  none
}

// How each line of the reply starts.
fn PlainCase.lines(self, number: Int) -> List<Text> {
  var lines: List<Text> = ["CASE {number}"]
  for index, kettle in @said { lines.push("SAID {index + 1} serial {kettle.serial}") }

  lines.push(if @is_asking() { "ASK #5" } else { "VERDICT {@verdict()}" })
  for recall in @recalls() {
    lines.push("RECALL {recall} certain {remedy_in(@edition, recall)}")
  }

  if @verdict() == "unresolved" { lines.push("REASON") }
  if @submitted_for is not none {
    lines.push(if @is_affected() { "FORM submitted" } else { "FORM held" })
  } else if @is_affected() {
    lines.push(if @fields.has(none) { "FORM needs" } else { "FORM ready" })
  }

  has_form = @is_affected() or @submitted_for is not none
  for field in Field.all {
    value = @fields[Int(field)] else continue
    if has_form {
      lines.push("FIELD {field.name} {value}")
    } else if field is not :address {
      lines.push("CALLER {field.name} {value}")
    }
  }

  lines.extend(@call_lines.last_items(20))
  if @is_owed {
    lines.push(if @is_unreachable() { "CALLBACK unreachable" } else { "CALLBACK due" })
  }

  if @was is some(was) { lines.append(was.lines(@edition)) }
  if @is_on("REVIEWS") { lines.push("REVIEW waiting") }
  if @reviewer is some(desk) { lines.push("REVIEW done {desk.name} Seen.") }
  lines + ["OK"]
}

pub data PlainHotline {
  edition: Edition = :example,
  cases: List<PlainCase> = [],
  current: [Int; 2] = [0; 2],
  seen: List<PlainCase> = List.filled(2, PlainCase { edition: :example, said: [] }),
}

pub fn PlainHotline.run(edit self, desk: Desk, command: Command) -> List<Text> {
  edit number = @current[Int(desk)]
  if command is :open(wanted) {
    number = if wanted <= @cases.size { wanted } else { 0 }
  }

  if command is :new(kettle) {
    @cases.push(PlainCase { edition: @edition, said: [kettle] })
    number = @cases.size
  }

  if number == 0 { return ["ERR no_case"] }
  edit case = @cases[number - 1]
  if case.run(desk, @seen[Int(desk)], command) is some(refusal) { return ["ERR {refusal}"] }
  @seen[Int(desk)] = case
  case.lines(number)
}

pub fn PlainHotline.restart_on(edit self, edition: Edition) {
  @edition = edition
  @current = [0; 2]
  for edit case in @cases { case.restart_on(edition) }
}

pub fn PlainHotline.list(self, name: Str) -> List<Text> {
  var lines = List<Text>()
  for index, case in @cases {
    if case.is_on(name) { lines.push("ITEM {index + 1} {case.summary()}") }
  }

  lines + ["OK"]
}
