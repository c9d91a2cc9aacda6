import ./samples { kettles, label }

fn outcome(notation: Str, more: [Answer] = []) -> Outcome {
  var said: List<Answer> = [:serial(label(notation))]
  said.extend(more)
  assess(kettles(), said)
}

const handle: Notice = Notice { recall: "handle", is_certain: true, remedy: "replacement" }

test "a recall's first and last units are affected, and their neighbours aren't" {
  expect outcome(each("KT25-0500", "KT25-1499")) is :affected(_)
  expect outcome(each("KT25-0499", "KT25-1500")) == :unaffected
}

test "a partial reading is enough if all that it fits agree" {
  expect outcome(each("TS*", "KT24-[0125]???", "*9999")) == :unaffected
  expect outcome("KT24-3*") == :affected([handle])
}

test "one recalled unit among the matches is enough to withhold an all-clear" {
  expect outcome("KT24-[012356789]000") is :asking(_)
}

test "a doubtful character can't clear an appliance" {
  expect outcome("KT24-8123") == :unaffected
  expect outcome("KT24-(8)123") is :asking(_)
}

test "a letter O or I in the catalog still fits, so a recalled unit that has one isn't cleared" {
  records = samples.load("""
    \{"runs": [\{"model": "MI", "first": "KO-10", "last": "KO-29"},
              \{"model": "M1", "first": "K0-20", "last": "K0-39"}],
     "recalls": [\{"id": "handle", "remedy": "replacement", "advice": "Stop.",
                  "ranges": [\{"first": "KO-10", "last": "KO-29"}]}]}
    """)
  expect assess(records, [:serial(label(each("KO-15", "KO-I5")))]) == :affected([handle])
  expect assess(records, [:serial(label(each("KO-35", "K0-25")))]) == :unaffected
  expect assess(records, [:serial(label("K0-15"))]) == :unresolved(:no_record(0))

  either = Answer.serial(label("KO-25"))
  expect assess(records, [either]) == :asking(:model)
  expect assess(records, [either, :model(label("M1"))]) == :unaffected
  expect assess(records, [either, :model(label("MI"))]) == :unresolved(:ambiguous)
}

test "a recall that covers only some of the matches isn't certain" {
  expect outcome("KT24-4*")
    == :affected([handle, Notice { recall: "cord", is_certain: false, remedy: "repair" }])
}

test "a serial number that isn't on record isn't unaffected" {
  expect outcome(each("KT25-2000", "ZZ*", "KT24-123")) == :unresolved(:no_record(0))
  expect outcome("TS*", [:model(label("X9"))]) == :unresolved(:no_record(1))
}

test "a contradiction names just the answers that make it" {
  white = Answer.feature("colour", "white")
  black = Answer.feature("colour", "black")
  eu = Answer.feature("plug", "eu")
  expect outcome("TS*", [white, eu, black]) == :unresolved(:contradiction([1, 3]))
  expect outcome("KT24-3123", [:unknown(:model), black]) == :unresolved(:contradiction([0, 2]))
  expect outcome("K*", [white, :unknown(:model), eu]) == :unresolved(:contradiction([0, 1, 3]))
}

test "a recalled serial number that's in no run doesn't stop an all-clear" {
  past_the_run =
    samples.kettles_json.replace("KT25-0500", "KT25-1500").replace("KT25-1499", "KT25-2499")
  expect assess(samples.load(past_the_run), [:serial(label("KT25-?400"))]) == :unaffected
}
