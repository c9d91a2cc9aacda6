// Finds the serial numbers that a recalled range takes in, but no run has. They may come from a
// slip that clears a recalled appliance, or may never have been made, so they only get a warning.
import ./catalog { Catalog, RecalledRange, Run }
import ./chars { Name }
import ./serials { Number, Range, Shape }

// Logs a line for each range that misses a serial number.
pub fn warn(records: Catalog) {
  var ranges_seen = List.filled(records.recalls.size, 0)
  for at, lowest in lowest_misses(records.runs, records.ranges) {
    range = records.ranges[at]
    ranges_seen[range.recall] += 1
    serial = serials.spell(range.serials.shape, lowest else continue).utf8_lossy()
    id = records.recalls[range.recall].id
    Log.line("WARNING recall {id} range {ranges_seen[range.recall]} misses {serial}")
  }
}

spec fn misses(range: RecalledRange, number: Int, runs: [Run]) -> Bool {
  range.serials.first <= number <= range.serials.last
    and not is_made(Scope { shape: range.serials.shape, model: range.model }, number, runs)
}

// The runs that count for a range. With no model, those of every model do.
data Scope { shape: Shape, model: Name? }

spec fn is_made(scope: Scope, number: Int, runs: [Run]) -> Bool {
  any run in runs {
    run.serials.shape == scope.shape
      and (scope.model is none or scope.model == run.model)
      and run.serials.first <= number <= run.serials.last
  }
}

fn lowest_misses(runs: [Run], ranges: [RecalledRange]) -> List<Number?> {
  claim result.size == ranges.size
  claim every at, range in ranges {
    if result[at] is some(lowest) { misses(range, lowest, runs) }
  }

  claim every at, range in ranges {
    every number: Int {
      if misses(range, number, runs) { result[at] is some(lowest) and lowest <= number }
    }
  }

  made = serials_made(runs)
  ranges.map(range => {
    merged = made.get(Scope { shape: range.serials.shape, model: range.model })
      else return range.serials.first
    lowest_outside(range.serials, merged)
  })
}

spec fn are_made(by_scope: Map<Scope, List<Range>>, runs: [Run]) -> Bool {
  every scope: Scope {
    every number: Int {
      is_made(scope, number, runs) == (by_scope.get(scope) is some(ranges) and hold(ranges, number))
    }
  }
}

fn serials_made(runs: [Run]) -> Map<Scope, List<Range>> {
  claim are_made(result, runs) and every _, merged in result { are_apart(merged) }

  grouped = group(runs)
  var made = Map<Scope, List<Range>>()
  for scope, ranges in grouped {
    invariant every each: Scope {
      made.has(each) == (grouped.has(each) and not _rest.has(each))
    }

    invariant every each, merged in made {
      are_apart(merged)
        and every number: Int { hold(merged, number) == hold(grouped[each], number) }
    }

    made[scope] = merge(ranges)
  }

  made
}

fn group(runs: [Run]) -> Map<Scope, List<Range>> {
  claim are_made(result, runs)

  var grouped = Map<Scope, List<Range>>()
  for at, run in runs {
    invariant are_made(grouped, runs[..at])

    shape = run.serials.shape
    grouped.get_or_insert(Scope { shape, model: none }, []).push(run.serials)
    grouped.get_or_insert(Scope { shape, model: run.model }, []).push(run.serials)
  }

  grouped
}

// ## Ranges of one shape

spec fn hold(ranges: [Range], number: Int) -> Bool {
  any range in ranges { range.first <= number <= range.last }
}

// Whether they're in order, with a gap after each.
spec fn are_apart(ranges: [Range]) -> Bool {
  every later in 0..ranges.size {
    every earlier in 0..later { ranges[earlier].last + 1 < ranges[later].first }
  }
}

fn merge(ranges: [Range]) -> List<Range> {
  claim are_apart(result)
  claim every number: Int { hold(result, number) == hold(ranges, number) }

  sorted = ranges.sorted_by(range => range.first)
  var merged = List<Range>()
  for at, range in sorted {
    invariant every number: Int { hold(merged, number) == hold(sorted[..at], number) }
    invariant every done in merged { at > 0 and done.first <= sorted[at - 1].first }

    if edit merged.last() is some(latest) and range.first <= latest.last + 1 {
      latest.last = max(latest.last, range.last)
    } else {
      merged.push(range)
    }
  }

  merged
}

fn lowest_outside(range: Range, merged: [Range]) -> Number? {
  proved require are_apart(merged)

  claim if result is some(lowest) {
    range.first <= lowest <= range.last and not hold(merged, lowest)
  }

  claim every number in range.first..=range.last {
    hold(merged, number) or (result is some(lowest) and lowest <= number)
  }

  next = merged.get(merged.partition_point(each => each.last < range.first)) else return range.first
  if range.first < next.first { return range.first }
  if next.last < range.last { next.last + 1 } else { none }
}
