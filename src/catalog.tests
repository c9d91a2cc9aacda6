fn between(first: Str, last: Str) -> Range {
  serials.parse_range(first, last) else panic("bad range")
}

fn recalled(recall: Size, first: Str, last: Str, take model: Name? = none) -> RecalledRange {
  RecalledRange { recall, model, serials: between(first, last) }
}

// Divides a run of model K1 from A10 to A89.
fn lots_under(ranges: [RecalledRange]) -> Text {
  run = Run { model: "K1", serials: between("A10", "A89"), features: Map() }
  divide(run, ranges).map(lot => "{lot.serials.first}-{lot.serials.last} {lot.recalls}").join(", ")
}

test "a run is cut where a recall begins and where it ends" {
  expect lots_under([]) == "10-89 []"
  expect lots_under([recalled(0, "A20", "A29")]) == "10-19 [], 20-29 [0], 30-89 []"
  expect lots_under([recalled(0, "A00", "A10"), recalled(0, "A89", "A99")])
    == "10-10 [0], 11-88 [], 89-89 [0]"
}

test "ranges may overlap and come in any order" {
  ranges = [recalled(0, "A40", "A99"), recalled(1, "A30", "A49"), recalled(1, "A30", "A49")]
  expect lots_under(ranges) == "10-29 [], 30-39 [1], 40-49 [0, 1], 50-89 [0]"
}

test "a range applies only to its own model and shape" {
  expect lots_under([recalled(0, "A00", "A99", "K2"), recalled(0, "B00", "B99")]) == "10-89 []"
  expect lots_under([recalled(0, "A00", "A99", "K1")]) == "10-89 [0]"
}

test "a catalog with too many lots is refused" {
  runs = List.filled(501, Run { model: "K1", serials: between("A00", "A99"), features: Map() })
  ranges = List.filled_by(100, n => recalled(0, "A{n.zero_pad(2)}", "A{n.zero_pad(2)}"))
  expect Catalog([], runs[..500], [], ranges).lots.sum(lots => lots.size) == 50_000
  expect Catalog([], runs, [], ranges) fails TooManyLots {}
}
