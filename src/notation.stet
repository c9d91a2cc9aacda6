// How an operator types topics and answers, and how they're shown back.
import ./answers { Answer, Ordinal, Topic }
import ./catalog { Catalog }
import ./grammar
import ./reading
import ./refusal { Refusal }

// Every feature accepts this too, so that a caller needn't pick a choice that's untrue.
pub const other = "other"

// Reads an answer that comes with its topic, such as "colour" and "white".
pub fn parse_statement(records: Catalog, topic: Str, value: Str) -> Answer {
  claim if succeeds { is_statement(topic, value, result) }

  parse_answer(records, parse_topic(records, topic) else fail Refusal.topic, value)
}

fn parse_topic(records: Catalog, text: Str) -> Topic? {
  claim if result is some(topic) { names(text, topic) }

  name = text.lower_ascii()
  if name == "serial" { return :serial }
  if name == "model" { return :model }
  if name.strip_prefix("#-") is some(n) { return :character(:from_end(try parse_ordinal(n))) }
  if name.strip_prefix("#") is some(n) { return :character(:from_start(try parse_ordinal(n))) }
  :feature((try records.feature(name)).name)
}

fn parse_ordinal(text: Str) -> Ordinal? { Ordinal.of(try text.parse_digits(10)) }

pub fn show_topic(topic: Topic) -> Text {
  match topic {
    :serial => "serial"
    :model => "model"
    :feature(name) => name
    :character(:from_start(n)) => "#{n}"
    :character(:from_end(n)) => "#-{n}"
  }
}

pub fn parse_answer(records: Catalog, topic: Topic, text: Str) -> Answer {
  claim if succeeds { result.is_about(topic) and says(text, result) }
  claim if topic is :serial | :model { succeeds == grammar.is_reading(text) }
  claim if topic is :character(_) and succeeds { grammar.is_reading(text) }

  // As a reading, "?." would say that there's exactly one character, and yet be shown as "?".
  cannot_tell = if topic is :feature(_) { text == "?" } else { reading.is_question_mark(text) }
  if cannot_tell { return :unknown(topic) }
  match topic {
    :serial => :serial(reading.parse(text) else fail Refusal.notation)
    :model => :model(reading.parse(text) else fail Refusal.notation)
    :feature(name) => {
      feature = records.feature(name) else fail Refusal.topic
      choice = text.lower_ascii()
      if choice != other and not feature.choices.has(choice) { fail Refusal.choice }
      :feature(name, choice)
    }
    :character(position) => {
      label = reading.parse(text) else fail Refusal.one_mark
      if label.is_torn or label.head.size != 1 { fail Refusal.one_mark }
      :character(position, label.head[0])
    }
  }
}

pub fn show_answer(answer: Answer) -> Text {
  value = match answer {
    :serial(label) | :model(label) => "{label}"
    :feature(_, choice) => choice
    :character(_, mark) => "{mark}"
    :unknown(_) => "?"
  }

  "{show_topic(answer.topic())} {value}"
}

// ## What the operator means

pub spec fn is_statement(topic: Str, value: Str, answer: Answer) -> Bool {
  any named: Topic { names(topic, named) and answer.is_about(named) } and says(value, answer)
}

spec fn names(text: Str, topic: Topic) -> Bool {
  name = text.lower_ascii()
  match topic {
    :serial => name == "serial"
    :model => name == "model"
    :feature(feature) => name == feature
    :character(:from_start(n)) => name.starts_with("#") and name.bytes[1..].parse_digits(10) == n
    :character(:from_end(n)) => name.starts_with("#-") and name.bytes[2..].parse_digits(10) == n
  }
}

pub spec fn says(text: Str, answer: Answer) -> Bool {
  typed = grammar.significant(text)
  match answer {
    :serial(label) | :model(label) => typed != "?" and grammar.reads_as(text, label)
    :feature(_, choice) => choice == text.lower_ascii()
    :character(_, mark) => typed != "?" and grammar.all_mean(grammar.pieces(typed), [mark])
    :unknown(_) => typed == "?"
  }
}
