// Two operators send drawn commands, and every reply and list is compared with a `PlainHotline`.
import random { Rng }
import server/scenarios { power_loss }
import ../forms { Field }
import ../worlds { pick }
import ./hotline { send, sign_in, start_on, with_server }
import ./plain_hotline { Command, Desk, Edition, Kettle, PlainHotline }

with scenarios

fn draw_kettle(edit rng: Rng) -> Kettle {
  if rng.chance(0.5) { :bad_cord } else { pick(edit rng, Kettle.all) }
}

// The odds favour filling in a form, since it takes four commands to submit one.
fn draw_command(edit rng: Rng) -> Command {
  kettle = draw_kettle(edit rng)
  number = if rng.chance(0.6) { 1 } else { rng.between(2, 3) }
  match rng.below(24) {
    0 => :new(kettle)
    1..=3 => :open(number)
    4 => :tell(kettle)
    5..=9 => :correct(number, kettle)
    10..=18 => :form(pick(edit rng, Field.all), number)
    19..=21 => :submit
    else => :reviewed
  }
}

fn draw_callback_command(edit rng: Rng) -> Command {
  match rng.below(20) {
    0 => :caller(:name, rng.between(1, 3))
    1..=3 => :caller(:contact, rng.between(1, 2))
    4..=5 => :call(:promised)
    6..=13 => :call(:missed)
    14 => :call(:reached)
    15..=16 => :reviewed
    else => draw_command(edit rng)
  }
}

fn expect_starts(reply: Str, starts: [Text]) {
  expect reply.lines().size == starts.size
  for index, line in reply.lines() { expect "{line} ".starts_with("{starts[index]} ") }
}

// Each shift ends in a power failure, and the next may have another catalog.
fn compare_with_plain_list(seed: u64, shifts: Int, steps: Int, draw: fn(edit Rng) -> Command) {
  var rng = random.new(seed), model = PlainHotline {}
  with_server(() => {
    for shift in 0..shifts {
      for desk in Desk.all { sign_in("{desk.name}{shift}", desk.name) }

      for step in 0..steps {
        desk = pick(edit rng, Desk.all)
        command = if step == 0 { Command.new(draw_kettle(edit rng)) } else { draw(edit rng) }

        connection = "{desk.name}{shift}"
        expect_starts(send(connection, command.line()), model.run(desk, command))
        for list in ["REVIEWS", "FORMS", "UNFINISHED", "CALLBACKS"] {
          expect_starts(send(connection, list), model.list(list))
        }
      }

      power_loss()
      model.restart_on(pick(edit rng, Edition.all))
      start_on(model.edition.json())
    }
  })
}

test "two operators' commands agree with a plain list of cases, across power failures" (seed: u64) {
  set_time_limit(120s)
  compare_with_plain_list(seed, shifts: 3, steps: 30, draw: draw_command)
}

test "the cases and the lists agree with a plain list, however often the catalog changes" (
  seed: u64,
) {
  set_time_limit(120s)
  compare_with_plain_list(seed, shifts: 8, steps: 6, draw: draw_command)
}

test "calling people back agrees with a plain list of cases" (seed: u64) {
  set_time_limit(120s)
  compare_with_plain_list(seed, shifts: 4, steps: 30, draw: draw_callback_command)
}
