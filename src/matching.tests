import ./samples { kettles, label }

// Returns how many of the example's units fit, and how many of those are recalled.
fn units_for(said: [Answer]) -> (Int, Int) {
  matches = find_matches(kettles(), said)
  recalled = matches.filter(found => found.lot.is_recalled())
  (matches.sum(found => found.units), recalled.sum(found => found.units))
}

test "each kind of answer narrows the units down" {
  expect units_for([:unknown(:serial)]) == (20_000, 3_000)
  expect units_for([:serial(label("KT24-?123"))]) == (10, 2)
  expect units_for([:serial(label("*3000"))]) == (2, 1)
  expect units_for([:model(label("K*"))]) == (12_000, 3_000)
  expect units_for([:feature("colour", "white")]) == (13_000, 2_000)
  expect units_for([:character(:from_end(4), :clear('9'))]) == (1_000, 0)
  expect units_for([:character(:from_start(8), :clear('0'))]) == (1_200, 300)
  expect units_for([:character(:from_end(8), :doubtful('0'))]) == (12_000, 3_000)
}

test "answers that can't both be true match nothing" {
  expect units_for([:feature("colour", "white"), :feature("colour", "black")]) == (0, 0)
  expect units_for([:serial(label("*1")), :serial(label("KT24-???2"))]) == (0, 0)
  expect units_for([:serial(label("TS*")), :model(label("K200"))]) == (0, 0)
}
