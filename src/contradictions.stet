// Finds the readings of one ray that can't all be right. A picture settles between such readings,
// where neither may stand out, so they're compared with each other.

import ./options { Options }
import ./survey { Survey }

// Ordinary noise moves a reading by less than this share of its size.
const noise_share = 0.125

// The totals that a reading could stand for. Two readings are far apart if theirs don't overlap.
pub data Range { low: F64, high: F64 }

pub fn ranges_of(survey: Survey, tolerance: F64) -> List<Range> {
  claim result.size == survey.segments.size

  // A reading near 0 has noise too. A typical total is no measure of that, since it's nothing but
  // noise if most rays cross air.
  least_size = survey.scale.large_total / 2.0
  least_margin = tolerance * survey.scale.typical_total / 2.0
  survey.totals.map(total => {
    margin = max(noise_share * max(total.abs(), least_size), least_margin)
    Range { low: total - margin, high: total + margin }
  })
}

// Says that one of every two readings that are far apart is named, unless the options name no ray.
pub spec fn leaves_no_contradiction(named: [Size], survey: Survey, options: Options) -> Bool {
  if not (options.disagreement_factor.is_finite() and options.tolerance.is_finite()) { return true }
  if not ranges_of(survey, options.tolerance) returns _ { return false }
  ranges = ranges_of(survey, options.tolerance)
  every reading, ray in survey.segments {
    every other, again in survey.segments {
      if ray.has_same_ends(again) and are_apart(ranges, reading, other) {
        named.has(reading) or named.has(other)
      }
    }
  }
}

// Adds to the suspects the readings that others of the same ray contradict.
pub fn with_contradicted(suspects: [Size], survey: Survey, options: Options) -> List<Size> {
  claim every reading in suspects { result.has(reading) }
  claim leaves_no_contradiction(result, survey, options)

  if not options.can_name_rays() { return suspects }

  ranges = ranges_of(survey, options.tolerance)
  (suspected, confirmed) = (Set.of(suspects), Set.of(options.confirmed))
  var named = copy suspects
  for done, readings in survey.readings_by_ray {
    invariant every earlier in survey.readings_by_ray[..done] {
      every reading in earlier {
        every other in earlier {
          if are_apart(ranges, reading, other) { named.has(reading) or named.has(other) }
        }
      }
    }

    named.extend(contradicted(readings, ranges, suspected, confirmed))
  }

  named
}

// Returns those of one ray's readings that are far apart from a confirmed one, and aren't confirmed
// or suspected already. If two of those that are left are still far apart, nothing tells which is
// wrong, so it returns both.
fn contradicted(
  readings: [Size],
  ranges: [Range],
  suspected: Set<Size>,
  confirmed: Set<Int>,
) -> List<Size> {
  claim every reading in readings {
    every other in readings {
      if are_apart(ranges, reading, other) {
        result.has(reading) or result.has(other) or suspected.has(reading) or suspected.has(other)
      }
    }
  }

  if readings.size == 1 { return [] }

  of_confirmed = Overlap(readings.filter(reading => confirmed.has(reading)), ranges)
  var overruled = List<Size>(), left = List<Size>()
  for done, reading in readings {
    invariant every seen in readings[..done] {
      suspected.has(seen) or overruled.has(seen) or left.has(seen)
    }

    if suspected.has(reading) { continue }
    is_overruled = not confirmed.has(reading) and of_confirmed.misses(ranges[reading])
    if is_overruled { overruled.push(reading) } else { left.push(reading) }
  }

  unsettled = Overlap(left, ranges)
  overruled + left.filter(reading => unsettled.misses(ranges[reading]))
}

spec fn are_apart(ranges: [Range], lower: Int, higher: Int) -> Bool {
  0 <= lower < ranges.size
    and 0 <= higher < ranges.size
    and lower != higher
    and ranges[lower].high < ranges[higher].low
}

// The innermost ends of some readings' ranges. A ray may have so many readings that comparing each
// pair would take too long.
type Overlap { highest_low: F64, lowest_high: F64 }

fn Overlap.new(readings: [Size], ranges: [Range]) -> Overlap {
  claim every reading in readings { not ranges[reading].low > result.highest_low }
  claim not result.highest_low.is_nan()

  var overlap = Overlap { highest_low: -F64.infinity(), lowest_high: F64.infinity() }
  for reading in readings {
    if ranges[reading].low > overlap.highest_low { overlap.highest_low = ranges[reading].low }
    if ranges[reading].high < overlap.lowest_high { overlap.lowest_high = ranges[reading].high }
  }

  overlap
}

// Says whether a reading with this range is far apart from any of those.
fn Overlap.misses(self, range: Range) -> Bool {
  range.high < @highest_low or range.low > @lowest_high
}
