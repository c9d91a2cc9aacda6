fn pairs(topic: Topic, values: [Text]) -> Text {
  var found = List<Text>()
  for_each_pair(topic, values, (said, meant) => found.push("{values[said]}>{values[meant]}"))
  found.join(" ")
}

test "a value stands for those that have digits in place of some of its letters" {
  expect pairs(:model, ["MIO", "M1O", "MI0", "M10", "M01", "NIO"])
    == "MIO>M1O MIO>MI0 MIO>M10 M1O>M10 MI0>M10"
  expect pairs(:character(:from_start(1)), ["0", "1", "I", "L", "O"]) == "O>0 I>1"
}
