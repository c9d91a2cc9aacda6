// The catalog as it's supplied. A slip in it could clear a recalled appliance, so most things that
// look like one are refused. A recalled range that's only partly in the runs may be right, so it's
// accepted, and gaps.stet warns of it.
import json { Json }
import sha256
import ./catalog { Catalog, Feature, Recall, RecalledRange, Run }
import ./chars
import ./serials { Range }
import ./verdict { rules_version }
import ./words { Line, Word }

const max_features = 20
const max_choices = 50
const max_runs = 10_000
const max_ranges = 10_000

pub data CatalogFile {
  features: List<FeatureEntry> = [],
  runs: List<RunEntry>,
  recalls: List<RecallEntry>,
}

pub CatalogFile is Json

pub data FeatureEntry { name: Word, question: Line, choices: List<Word> }
pub data RunEntry { model: Text, first: Text, last: Text, features: Map<Text, List<Text>> = Map() }
pub data RecallEntry { id: Word, remedy: Word, advice: Line, ranges: List<RangeEntry> }
pub data RangeEntry { model: Text? = none, first: Text, last: Text }

pub type Digest = [u8; 32]

// A start reassesses the saved cases only if this has changed.
pub fn CatalogFile.digest(self) -> Digest { sha256.sha256("{rules_version} {json.encode(self)}") }

// `place` is a path in the file, such as "runs[2]".
pub data Mistake { place: Text, problem: Text }

pub fn CatalogFile.to_catalog(self) -> Catalog {
  // No run or recalled range is lost, changed or made up.
  claim if succeeds { are_runs(@runs, result.runs, @features) }
  claim if succeeds { are_recalls(@recalls, result.recalls) }
  claim if succeeds {
    every range in result.ranges { is_listed(range, @recalls) }
  }

  claim if succeeds {
    every recall, entry in @recalls { are_kept(entry.ranges, recall, result.ranges) }
  }

  check_count("features", @features.size, 0, max_features)
  check_count("runs", @runs.size, 1, max_runs)
  check_count("recalls[].ranges", @recalls.sum(recall => recall.ranges.size), 0, max_ranges)
  check_distinct("features", @features.map(feature => "{feature.name}"))
  check_distinct("recalls", @recalls.map(recall => "{recall.id}"))

  var features = List<Feature>(), runs = List<Run>()
  for index, entry in @features {
    invariant features.size == index and every done, feature in features {
      feature.name == @features[done].name
        and feature.choices[..] == @features[done].choices.map(choice => "{choice}")
    }

    features.push(entry.to_feature("features[{index}]"))
  }

  for index, entry in @runs {
    invariant are_runs(@runs[..index], runs, @features)

    runs.push(entry.to_run("runs[{index}]", features))
  }

  var recalls = List<Recall>(), ranges = List<RecalledRange>()
  for recall, entry in @recalls {
    invariant are_recalls(@recalls[..recall], recalls)
    invariant every kept in ranges { is_listed(kept, @recalls) }

    check_count("recalls[{recall}].ranges", entry.ranges.size, 1, max_ranges)
    recalls.push(Recall { id: entry.id, remedy: entry.remedy, advice: entry.advice })
    for index, range in entry.ranges {
      invariant every done in 0..recall { are_kept(@recalls[done].ranges, done, ranges) }
      invariant are_kept(entry.ranges[..index], recall, ranges)

      ranges.push(range.to_range("recalls[{recall}].ranges[{index}]", recall, runs))
    }
  }

  Catalog(features, runs, recalls, ranges) catch _ {
    fail Mistake { place: "recalls", problem: "cut the runs into over {catalog.max_lots} pieces" }
  }
}

fn FeatureEntry.to_feature(self, place: Str) -> Feature {
  if @name is "serial" | "model" { fail Mistake { place, problem: "can't be named {@name}" } }
  choices = @choices.map(choice => "{choice}")
  check_count("{place}.choices", choices.size, 1, max_choices)
  check_distinct("{place}.choices", choices)
  Feature { name: @name, question: @question, choices: Frozen.of(choices) }
}

fn RunEntry.to_run(self, place: Str, declared: [Feature]) -> Run {
  proved require every later in 0..declared.size {
    every earlier in 0..later { declared[earlier].name != declared[later].name }
  }

  claim if succeeds { @describes(result) }
  claim if succeeds {
    every feature in declared { @has_choices(result, feature.name, feature.choices) }
  }

  for name, _ in @features {
    if not declared.any(feature => feature.name == name) {
      fail Mistake { place, problem: "has the unknown feature {name}" }
    }
  }

  var features = Map<Text, Frozen<List<Text>>>()
  for feature in declared {
    choices = @features.get(feature.name) else {
      features[feature.name] = feature.choices  // What wasn't recorded may be any of them.
      continue
    }

    check_count("{place}.features.{feature.name}", choices.size, 1, max_choices)
    if choices.first_where(choice => not feature.choices.has(choice)) is some(unknown) {
      fail Mistake { place, problem: "has the unknown {feature.name} {unknown}" }
    }

    features[feature.name] = Frozen.of(feature.choices.filter(choice => choices.has(choice)))
  }

  Run { model: read_model(place, @model), serials: read_range(place, @first, @last), features }
}

fn RangeEntry.to_range(self, place: Str, recall: Size, runs: [Run]) -> RecalledRange {
  claim if succeeds { result.recall == recall and @describes(result) }

  model = @model.map(name => read_model(place, name))
  range = RecalledRange { recall, model, serials: read_range(place, @first, @last) }
  if not runs.any(run => range.overlaps(run)) {
    fail Mistake { place, problem: "covers no unit of any production run" }
  }

  range
}

fn read_model(place: Str, name: Str) -> chars.Name {
  problem = "needs a model of 1 to {chars.max_size} letters and digits"
  chars.parse_name(name) else fail Mistake { place, problem }
}

fn read_range(place: Str, first: Str, last: Str) -> Range {
  problem = "needs two serial numbers that are in order and differ only in their digits"
  serials.parse_range(first, last) else fail Mistake { place, problem }
}

fn check_count(place: Str, count: Int, least: Int, most: Int) {
  if not least <= count <= most {
    fail Mistake { place, problem: "needs {least} to {most} entries" }
  }
}

fn check_distinct(place: Str, names: [Text]) {
  claim if succeeds {
    every later in 0..names.size {
      every earlier in 0..later { names[earlier] != names[later] }
    }
  }

  var seen = Set<Text>()
  for name in names {
    if not seen.add(name) { fail Mistake { place, problem: "has {name} twice" } }
  }
}

// ## What the file means

spec fn are_runs(entries: [RunEntry], runs: [Run], features: [FeatureEntry]) -> Bool {
  entries.size == runs.size and every index, entry in entries {
    entry.describes(runs[index]) and every feature in features {
      entry.has_choices(runs[index], feature.name, feature.choices.map(choice => "{choice}"))
    }
  }
}

// The run has the choices that the entry records for the feature, or else all of them.
spec fn RunEntry.has_choices(self, run: Run, feature: Str, all: [Text]) -> Bool {
  run.features.get(feature) is some(kept) and every choice: Text {
    kept.has(choice)
      == if @features.get(feature) is some(recorded) {
        recorded.has(choice)
      } else {
        all.has(choice)
      }
  }
}

spec fn RunEntry.describes(self, run: Run) -> Bool {
  run.model == chars.plain(@model) and run.serials.has_ends(@first, @last)
}

spec fn are_recalls(entries: [RecallEntry], recalls: [Recall]) -> Bool {
  entries.size == recalls.size and every index, entry in entries {
    recalls[index] == Recall { id: entry.id, remedy: entry.remedy, advice: entry.advice }
  }
}

spec fn is_listed(range: RecalledRange, entries: [RecallEntry]) -> Bool {
  entries.get(range.recall) is some(recall)
    and any entry in recall.ranges { entry.describes(range) }
}

spec fn are_kept(entries: [RangeEntry], recall: Int, ranges: [RecalledRange]) -> Bool {
  every entry in entries {
    any range in ranges { range.recall == recall and entry.describes(range) }
  }
}

spec fn RangeEntry.describes(self, range: RecalledRange) -> Bool {
  range.serials.has_ends(@first, @last)
    and if @model is some(name) {
      range.model is some(model) and model == chars.plain(name)
    } else {
      range.model is none
    }
}
