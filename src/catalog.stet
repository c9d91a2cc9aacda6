// The production runs and the recalls that a label is checked against.
import ./chars { Name }
import ./serials { Number, Range }

// Something that a caller can see for themselves, such as the colour or the kind of plug.
pub data Feature { name: Text, question: Text, choices: Frozen<List<Text>> }

// `features` has an entry for each of the catalog's, with every choice that a unit may have.
pub data Run { model: Name, serials: Range, features: Map<Text, Frozen<List<Text>>> }

pub data Recall { id: Text, remedy: Text, advice: Text }

// `recall` is an index in the catalog's recalls. With no model, the range applies to all of them.
pub data RecalledRange { recall: Size, model: Name?, serials: Range }

pub spec fn RecalledRange.covers(self, run: Run, number: Int) -> Bool {
  (@model is none or @model == run.model)
    and @serials.shape == run.serials.shape
    and @serials.first <= number <= @serials.last
}

pub fn RecalledRange.overlaps(self, run: Run) -> Bool {
  @serials.first <= run.serials.last
    and run.serials.first <= @serials.last
    and @serials.shape == run.serials.shape
    and (@model is none or @model == run.model)
}

// A stretch of a run whose units are all under the same recalls, or all under none.
pub data Lot { serials: Range, recalls: List<Size> }

pub fn Lot.is_recalled(self) -> Bool { not @recalls.is_empty() }

pub type Catalog {
  pub readonly features: List<Feature>,
  pub readonly runs: List<Run>,
  pub readonly recalls: List<Recall>,
  pub readonly ranges: List<RecalledRange>,
  pub readonly lots: List<List<Lot>>,  // The lots of each run.
}
  claim @lots.size == @runs.size
  claim every index, run in @runs { divides(@lots[index], run, @ranges) }

// Every unit of the run is in one of the lots, and each lot is right about its units.
pub spec fn divides(lots: [Lot], run: Run, ranges: [RecalledRange]) -> Bool {
  every lot in lots { is_lot_of(lot, run, ranges) }
    and every number in run.serials.first..=run.serials.last { is_in_a_lot(number, lots) }
}

pub spec fn is_in_a_lot(number: Int, lots: [Lot]) -> Bool {
  any lot in lots { lot.serials.first <= number <= lot.serials.last }
}

pub spec fn is_lot_of(lot: Lot, run: Run, ranges: [RecalledRange]) -> Bool {
  lot.serials.shape == run.serials.shape
    and run.serials.first <= lot.serials.first
    and lot.serials.last <= run.serials.last
    and every number in lot.serials.first..=lot.serials.last {
      lot.is_recalled() == is_recalled(run, number, ranges)
    }
    and every number in lot.serials.first..=lot.serials.last {
      every recall: Size {
        lot.recalls.has(recall) == is_under(recall, run, number, ranges)
      }
    }
    and every recall: Size { lot.recalls.count_of(recall) <= 1 }
}

pub spec fn is_recalled(run: Run, number: Int, ranges: [RecalledRange]) -> Bool {
  any range in ranges { range.covers(run, number) }
}

pub spec fn is_under(recall: Int, run: Run, number: Int, ranges: [RecalledRange]) -> Bool {
  any range in ranges { range.recall == recall and range.covers(run, number) }
}

// The work for each answer grows with the number of lots.
pub const max_lots = 50_000

pub data TooManyLots {}

pub fn Catalog.new(
  take features: List<Feature>,
  take runs: List<Run>,
  take recalls: List<Recall>,
  take ranges: List<RecalledRange>,
) -> Catalog {
  claim if succeeds {
    identical(result.runs, old runs)
      and result.recalls == old recalls
      and result.ranges == old ranges
  }

  var lots = List<List<Lot>>(), total = 0
  for index, run in runs {
    lots.push(divide(run, ranges))
    total += lots[index].size
    if total > max_lots { fail TooManyLots {} }
  }

  Catalog { features, runs, recalls, ranges, lots }
}

pub fn Catalog.feature(self, name: Str) -> read Feature? {
  @features.first_where(feature => feature.name == name)
}

// Each recall's remedy, by its id.
pub fn Catalog.remedy_by_recall(self) -> Map<Text, Text> {
  Map.of(@recalls, recall => (recall.id, recall.remedy))
}

fn divide(run: Run, ranges: [RecalledRange]) -> List<Lot> {
  claim divides(result, run, ranges)

  overlapping = ranges.filter(range => range.overlaps(run))
  var lots = List<Lot>(), next = Int(run.serials.first)
  while next <= run.serials.last {
    invariant every lot in lots { is_lot_of(lot, run, ranges) }

    lot = lot_from(next, run, overlapping)
    next = lot.serials.last + 1
    lots.push(lot)
  }

  lots
}

// A lot goes on until one of the ranges begins or ends.
fn lot_from(first: Number, run: Run, overlapping: [RecalledRange]) -> Lot {
  require run.serials.first <= first <= run.serials.last
  proved require every range in overlapping { range.overlaps(run) }

  claim result.serials.first == first and is_lot_of(result, run, overlapping)

  var last = run.serials.last, recalls = List<Size>()
  for range in overlapping {
    if range.serials.first > first {
      last = min(last, range.serials.first - 1)
    } else if range.serials.last >= first {
      last = min(last, range.serials.last)
      if not recalls.has(range.recall) { recalls.push(range.recall) }
    }
  }

  Lot { serials: Range { shape: run.serials.shape, first, last }, recalls }
}
