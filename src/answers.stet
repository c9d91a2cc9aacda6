// What a caller has said. Each answer makes sense by itself, whichever question prompted it, so one
// can be corrected without changing what the others mean.
import ./catalog { Run }
import ./chars
import ./reading { Mark, Reading }

pub type Ordinal = Int where 1 <= it <= chars.max_size

// Where a character is in a serial number. After a missing stretch, it's counted from the end.
pub type Position = from_start(Ordinal) | from_end(Ordinal)

// Returns none if a serial number of this size is too short to have the position.
pub fn Position.index_in(self, size: Size) -> Size? {
  match self {
    :from_start(n) => if n <= size { n - 1 } else { none }
    :from_end(n) => if n <= size { size - n } else { none }
  }
}

pub type Topic = serial | model | feature(name: Text) | character(Position)

pub type Answer =
  | serial(Reading)
  | model(Reading)
  | feature(name: Text, choice: Text)
  | character(position: Position, mark: Mark)
  | unknown(Topic)  // The caller can't tell.

pub spec fn Answer.is_about(self, topic: Topic) -> Bool {
  match self {
    :serial(_) => topic is :serial
    :model(_) => topic is :model
    :feature(name, _) => topic == :feature(name)
    :character(position, _) => topic == :character(position)
    :unknown(asked) => topic == asked
  }
}

pub fn Answer.topic(self) -> Topic {
  claim every topic: Topic { (topic == result) == @is_about(topic) }

  match self {
    :serial(_) => :serial
    :model(_) => :model
    :feature(name, _) => :feature(name)
    :character(position, _) => :character(position)
    :unknown(topic) => topic
  }
}

// What an answer means: whether it could be true of the run's unit with this serial number. The
// verdict's claims rest on this, so it mustn't call the code that they judge.
pub spec fn Answer.is_true_of(self, run: Run, serial: [u8]) -> Bool {
  match self {
    :serial(label) => label.describes(serial)
    :model(name) => name.describes(run.model)
    :feature(name, choice) => run.features.get(name) is some(choices) and choices.has(choice)
    :character(:from_start(n), mark) => n <= serial.size and mark.allows(serial[n - 1])
    :character(:from_end(n), mark) => n <= serial.size and mark.allows(serial[serial.size - n])
    :unknown(_) => true
  }
}

// Whether this is the `exact` answer, except that it may have O for any zero and I for any one.
pub spec fn Answer.is_said_for(self, exact: Answer) -> Bool {
  match (self, exact) {
    (:serial(said), :serial(label)) | (:model(said), :model(label)) => said.is_said_for(label)
    (:character(at, said), :character(position, mark)) => at == position and said.is_said_for(mark)
    else => self == exact
  }
}

// A run may have been made in two colours, but one appliance can't have both.
pub spec fn has_one_choice_each(said: [Answer]) -> Bool {
  every answer in said {
    every other in said {
      if answer is :feature(name, choice) and other is :feature(other_name, other_choice) {
        if name == other_name { choice == other_choice }
      }
    }
  }
}

// Tests all of the answer except what it says of each character, which is left to `mark_at`.
pub fn Answer.admits(self, run: Run) -> Bool {
  match self {
    :serial(label) => label.fits_size(run.serials.shape.size)
    :model(name) => name.matches(run.model)
    :feature(name, choice) => run.features.get(name) is some(choices) and choices.has(choice)
    :character(position, _) => position.index_in(run.serials.shape.size) is not none
    :unknown(_) => true
  }
}

// What the answer says of one character, in a serial number of this size.
pub fn Answer.mark_at(self, index: Size, size: Size) -> Mark {
  match self {
    :serial(label) => label.mark_at(index, size)
    :character(position, mark) => if position.index_in(size) == index { mark } else { :unreadable }
    :model(_) | :feature(_, _) | :unknown(_) => :unreadable
  }
}

// Whether the two give different choices for one feature.
pub fn Answer.clashes_with(self, other: Answer) -> Bool {
  self is :feature(name, choice)
    and other is :feature(other_name, other_choice)
    and name == other_name
    and choice != other_choice
}
