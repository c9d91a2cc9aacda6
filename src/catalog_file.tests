import ./samples { kettles, kettles_json, load }

// Edits the example catalog, and returns what's wrong with it then.
fn mistake_in(right: Str, wrong: Str) -> Text {
  _ = load(kettles_json.replace(right, wrong)) catch Mistake(mistake) {
    return "{mistake.place} {mistake.problem}"
  }

  "nothing"
}

test "a feature that a run doesn't record may be any of its choices" {
  expect kettles().runs[3].features.get("plug")?.join(" ") == "uk eu"
}

test "a recalled range that misses every run is taken for a typing mistake" {
  expect mistake_in(`"K200", "first": "KT24-3000"`, `"K20", "first": "KT24-3000"`)
    == "recalls[0].ranges[0] covers no unit of any production run"
}

test "a mistake is reported with its place" {
  expect mistake_in(`["steel"]`, `["steal"]`) == "runs[2] has the unknown colour steal"
  expect mistake_in(`["steel"]`, `[]`) == "runs[2].features.colour needs 1 to 50 entries"
  expect mistake_in(`"plug": ["eu"]`, `"lid": ["eu"]`) == "runs[2] has the unknown feature lid"
  expect mistake_in(`"name": "plug"`, `"name": "model"`) == "features[1] can't be named model"
  expect mistake_in(`"name": "plug"`, `"name": "colour"`) == "features has colour twice"
  expect mistake_in(`["uk", "eu"]`, `["uk", "uk"]`) == "features[1].choices has uk twice"
  expect mistake_in(`"cord"`, `"handle"`) == "recalls has handle twice"
  expect mistake_in("T10", "T1?").starts_with("runs[3] needs a model")
  expect mistake_in("KT25-1499", each("KT25-0499", "KT25-149"))
    .starts_with("recalls[1].ranges[1] needs two serial numbers")
}
