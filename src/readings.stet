// Finds the rays that were measured more than once. Those with the same two ends, either way round,
// are readings of one ray.

import ./grid { Point }
import ./tracing { Ray }

// Returns the positions of each ray's readings. The rays are in the order of their first readings.
pub fn group_readings(rays: [Ray]) -> List<List<Size>> {
  claim if rays.all(ray => ray.is_in_range()) { are_readings_of(rays, result) }

  keys = rays.map(ray => key_of_ray(ray))
  List.filled_by(rays.size, at => Size(at)).group_by(at => keys[at]).values()
}

// Leaves just the kept readings in each ray's group, and drops the rays that have none. The rest
// are in the order of their first kept readings, as if the others had never been listed.
pub fn narrowed(groups: [List<Size>], is_kept: [Bool]) -> List<List<Size>> {
  // Each kept reading is still with the other kept ones of its group, and no others are left.
  claim every kept in result {
    not kept.is_empty() and any group in groups {
      kept == group.filter(reading => is_kept.get(reading) == true)
    }
  }

  claim every group in groups {
    every reading in group {
      if is_kept.get(reading) == true {
        any kept in result { kept.has(reading) }
      }
    }
  }

  groups
    .map(group => group.filter(reading => is_kept[reading]))
    .filter(kept => not kept.is_empty())
    .sorted_by(kept => kept[0])
}

// Says that every position is in a group, with just those that have the same ends.
pub spec fn are_readings_of(rays: [Ray], groups: [List<Size>]) -> Bool {
  (every group in groups { are_all_readings(rays, group) }) and every at in 0..rays.size {
    any group in groups { group.has(at) }
  }
}

// Says that these are the positions of one ray's readings, with none missing.
pub spec fn are_all_readings(rays: [Ray], group: [Size]) -> Bool {
  every at in group {
    at < rays.size
      and every other in 0..rays.size { group.has(other) == rays[at].has_same_ends(rays[other]) }
  }
}

fn key_of_ray(ray: Ray) -> ((u64, u64), (u64, u64)) {
  (from, to) = (key_of_point(ray.from), key_of_point(ray.to))
  if from <= to { (from, to) } else { (to, from) }
}

fn key_of_point(point: Point) -> (u64, u64) { (key_of_number(point.x), key_of_number(point.y)) }

// The two zeros are the same place, though their bits differ.
fn key_of_number(number: F64) -> u64 {
  if number == 0.0 { 0 } else { number.bits() }
}
