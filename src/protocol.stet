// Splits a line from an operator into a command and its arguments. What those mean can depend on
// the case, so they're left for the session to read.
import ./refusal { Refusal }
import ./state { Worklist }

pub type Request =
  | help
  | quit
  | new(serial: Text)
  | open(case: Text)
  | garbled  // The line begins with NEW or OPEN, but can't be read as either.
  | tell(topic: Text, value: Text)
  | answer(value: Text)
  | correct(answer: Text, topic: Text, value: Text)
  | form(field: Text, value: Text)
  | submit
  | caller(field: Text, value: Text)
  | call(kind: Text, note: Text)
  | list(worklist: Worklist, after: Text)
  | reviewed(note: Text)

pub const help = """
  HELP NEW serial             Start a case. Write ? for an unreadable character, (8) for a doubtful
  HELP                        one, [38] for one of several, [2-5] for one from 2 to 5, [B/D] for B or
  HELP                        D, and * for a missing stretch.
  HELP ANSWER value           Answer the question. A lone ? means that the caller can't tell.
  HELP TELL topic value       Add what's known of the serial, the model, a feature or a character.
  HELP CORRECT n topic value  Replace answer n.
  HELP FORM field text        Fill in the remedy form's name, contact or address.
  HELP SUBMIT                 Submit the remedy form.
  HELP CALLER field text      Take the caller's name or contact, whatever the verdict.
  HELP CALL promised note     Record that the caller is owed a call.
  HELP CALL missed note       Record a try that failed.
  HELP CALL reached note      Record that we spoke to the caller. No call is owed after that,
  HELP                        unless a question is waiting.
  HELP OPEN case              Take up a case again.
  HELP REVIEWS [after]        List the cases that are waiting for review.
  HELP REVIEWED note          Take this case off that list.
  HELP FORMS [after]          List the affected cases whose forms are submitted.
  HELP UNFINISHED [after]     List the cases that have a question waiting or a form to submit.
  HELP CALLBACKS [after]      List the cases that are owed a call, unless they're unreachable.
  HELP QUIT                   Close the connection.
  """

// Whether the line makes this request. The last argument is all the rest of the line, as typed.
pub spec fn Request.is_typed_as(self, line: [u8]) -> Bool {
  (command, rest) = first_word(line)
  (second, after_second) = first_word(rest)
  (verb, has_arguments) = match self {
    :help => ("HELP", rest.is_empty())
    :quit => ("QUIT", rest.is_empty())
    :new(serial) => ("NEW", serial == rest)
    :open(case) => ("OPEN", case == rest)
    :garbled => return is_for_another_case(line)
      and (line.utf8() is none or command.map(c => c.upper_ascii()) is not "NEW" | "OPEN")
    :tell(topic, value) => ("TELL", topic == second and value == after_second)
    :answer(value) => ("ANSWER", value == rest)
    :correct(answer, topic, value) => {
      (third, after_third) = first_word(after_second)
      ("CORRECT", answer == second and topic == third and value == after_third)
    }
    :form(field, value) => ("FORM", field == second and value == after_second)
    :submit => ("SUBMIT", rest.is_empty())
    :caller(field, value) => ("CALLER", field == second and value == after_second)
    :call(kind, note) => ("CALL", kind == second and note == after_second)
    :list(:reviews, after) => ("REVIEWS", after == rest)
    :list(:forms, after) => ("FORMS", after == rest)
    :list(:unfinished, after) => ("UNFINISHED", after == rest)
    :list(:callbacks, after) => ("CALLBACKS", after == rest)
    :reviewed(note) => ("REVIEWED", note == rest)
  }

  command.map(c => c.upper_ascii()) == verb and has_arguments
}

spec fn first_word(text: [u8]) -> ([u8], [u8]) {
  trimmed = text.trim()
  end = trimmed.find_or_end(' ')
  (trimmed[..end], trimmed[min(end + 1, trimmed.size)..].trim())
}

// Whether the request ends the operator's work on the current case, even if it's refused.
pub spec fn Request.leaves_case(self) -> Bool { self is :new(_) | :open(_) | :garbled }

spec fn is_for_another_case(line: [u8]) -> Bool {
  line.trim().map(c => c.upper_ascii()) is ['N', 'E', 'W', ..] | ['O', 'P', 'E', 'N', ..]
}

pub fn parse(line: [u8]) -> Request {
  // Whatever bytes follow NEW or OPEN, the next caller's answers stay out of the last one's case.
  claim (succeeds and result.leaves_case()) == is_for_another_case(line)

  claim if succeeds { result.is_typed_as(line) }
  claim if fails and line.utf8() is not none {
    every request: Request { not request.is_typed_as(line) }
  }

  (verb, rest) = split_word(line.utf8() else return parse_unknown(line))
  (first, value) = split_word(rest)
  match verb.upper_ascii() {
    "HELP" if rest == "" => :help
    "QUIT" if rest == "" => :quit
    "NEW" => :new(rest)
    "OPEN" => :open(rest)
    "TELL" => :tell(first, value)
    "ANSWER" => :answer(rest)
    "CORRECT" => {
      (topic, replacement) = split_word(value)
      :correct(first, topic, replacement)
    }
    "FORM" => :form(first, value)
    "SUBMIT" if rest == "" => :submit
    "CALLER" => :caller(first, value)
    "CALL" => :call(first, value)
    "REVIEWS" => :list(:reviews, rest)
    "FORMS" => :list(:forms, rest)
    "UNFINISHED" => :list(:unfinished, rest)
    "CALLBACKS" => :list(:callbacks, rest)
    "REVIEWED" => :reviewed(rest)
    else => parse_unknown(line)
  }
}

// A garbled NEW or OPEN is for the session to refuse, since it has to leave the current case.
fn parse_unknown(line: [u8]) -> Request {
  typed = line.trim().upper_ascii()
  if typed.starts_with("NEW") or typed.starts_with("OPEN") { return :garbled }
  fail Refusal.unknown
}

// Returns the first word, and what follows it.
fn split_word(text: Str) -> (Str, Str) {
  (word, rest) = text.trim().cut(' ')
  (word, (rest else "").trim())
}

pub fn parse_number(text: Str) -> Int { text.parse_digits(10) else fail Refusal.number }
