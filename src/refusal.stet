// Why a request was refused. The operator gets "ERR", its code and its advice.
pub table Refusal | advice: Str {
  unknown         | "That isn't a command, or isn't in UTF-8. HELP lists the commands."
  sign_in         | "Begin with LOGIN and your token."
  try_later       | "There have been too many wrong tokens. Try again later."
  notation        | "Use up to 32 marks: letters, digits, ?, (8), [38], [2-5] or [B/D], and at most one *. Put no word in brackets."
  topic           | "A topic is serial, model, one of the catalog's features, or a position such as #5 or #-2."
  choice          | "Give one of the feature's choices, or other, or ? if the caller can't tell."
  one_mark        | "Give one letter or digit, (8), [38], [2-5] or [B/D], or ? if the caller can't tell. Put no word in brackets."
  number          | "That isn't a number."
  no_case         | "There's no such case. Start one with NEW, or take one up with OPEN."
  no_answer       | "The case has no answer with that number."
  other_topic     | "That answer has another topic, so check the number against the SAID lines."
  no_question     | "No question is waiting. TELL adds an answer that wasn't asked for."
  too_many        | "The case has as many answers as it can hold."
  field           | "The form's fields are name, contact and address."
  caller_field    | "CALLER takes name or contact, and then the text."
  call_kind       | "CALL takes promised, missed or reached, and then a note."
  text            | "Give some text of up to 500 bytes, with no control characters."
  no_form         | "Only an affected appliance has a remedy form."
  incomplete      | "The form needs a name, a contact and an address."
  submitted       | "The form has already been submitted."
  no_review       | "The case isn't waiting for review."
  changed         | "The case's answers have changed since you saw them. OPEN it again."
  now_unreachable | "The caller has become unreachable since you saw the case. OPEN it again."
  no_call         | "The case isn't owed a call. CALL promised records that it is."
  no_contact      | "The case has no contact to ring. Give one with CALLER contact."
  call_changed    | "The case's answers or contact have changed since you saw them. OPEN it again."
  not_saved       | "That couldn't be saved. Try again later."
  maybe_saved     | "That may or may not have been saved. OPEN the case to see."
}

// Some refusals share a code, and differ only in having advice that fits their command.
fn Refusal.code(self) -> Str {
  match self {
    :caller_field | :call_kind => Refusal.field.name
    :call_changed | :now_unreachable => Refusal.changed.name
    else => @name
  }
}

pub fn Refusal.reply(self) -> Text { "ERR {@code()} {@advice}\n" }
