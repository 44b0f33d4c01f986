// Works out which members can get past the checks that come before a switch.

// A function's control flow, as it matters to one value that it switches on.
pub type Flow = List<Point>

pub data Point {
  is_source: Bool,  // the function starts here, or the value may change, so it can be any member
  ways_in: List<Way>,
}

pub data Way { from: Size, filter: Filter }

// The members, by their keys, for which control can go this way.
pub type Filter = all | only(Set<Text>) | except(Set<Text>)

fn Filter.passes(self, key: Str) -> Bool {
  match self {
    :all => true
    :only(keys) => keys.has(key)
    :except(keys) => not keys.has(key)
  }
}

// A run can bring the member from a source to this point in at most so many steps.
pub spec fn arrives(points: [Point], key: Text, at: Int, steps: Int) -> Bool {
  if steps < 0 or not (0 <= at < points.size) { return false }
  points[at].is_source or any way in points[at].ways_in {
    way.filter.passes(key) and arrives(points, key, way.from, steps - 1)
  }
}

// A proof's Int field has no limit, unlike an `any steps: Int`.
pub spec data Steps { count: Int }

// Some run, however long, brings the member to this point.
pub spec fn has_path(points: [Point], key: Text, at: Int) -> Bool {
  any steps: Steps { arrives(points, key, at, steps.count) }
}

// Searches backward from the switch, along the ways that this member can take.
pub fn can_arrive(points: [Point], key: Text, switch: Size) -> Bool {
  // A member is ruled out if no run brings it to the switch, and only then.
  claim result == has_path(points, key, switch)

  var seen = List.filled(points.size, false), pending: List<Size> = [switch]
  while not pending.is_empty() {
    invariant is_fenced(points, key, seen, pending)
      and ((switch < seen.size and seen[switch]) or pending.has(switch))
    invariant every from in pending {
      if has_path(points, key, from) { has_path(points, key, switch) }
    }

    at = pending.pop() else panic("it isn't empty")
    if seen[at] { continue }
    proof path_extends(points, key, at)
    if points[at].is_source { return true }
    seen[at] = true
    pending.append(points[at].ways_in.filter_map(way => if way.filter.passes(key) {
      way.from
    } else {
      none
    }))
  }

  prove every steps: Steps { not arrives(points, key, switch, steps.count) } by {
    never_arrives(points, key, seen, steps.count)
  }

  false
}

// No point that was seen is a source, and the member can only come to one from a point that was
// seen or is pending.
spec fn is_fenced(points: [Point], key: Text, seen: [Bool], pending: [Size]) -> Bool {
  seen.size == points.size and every at in 0..points.size {
    if seen[at] {
      not points[at].is_source and every way in points[at].ways_in {
        if way.filter.passes(key) {
          (way.from < seen.size and seen[way.from]) or pending.has(way.from)
        }
      }
    }
  }
}

proof fn never_arrives(points: [Point], key: Text, seen: [Bool], steps: Int) {
  require is_fenced(points, key, seen, [])
  claim every at in 0..points.size {
    if seen[at] { not arrives(points, key, at, steps) }
  }

  if steps >= 0 { never_arrives(points, key, seen, steps - 1) }
}

proof fn path_extends(points: [Point], key: Text, at: Int) {
  require 0 <= at < points.size
  claim if points[at].is_source { has_path(points, key, at) }
  claim every way in points[at].ways_in {
    if way.filter.passes(key) and has_path(points, key, way.from) { has_path(points, key, at) }
  }

  if points[at].is_source { is_path(points, key, at, Steps { count: 0 }) }
  prove every way in points[at].ways_in {
    every steps: Steps {
      if way.filter.passes(key) and arrives(points, key, way.from, steps.count) {
        has_path(points, key, at)
      }
    }
  } by {
    is_path(points, key, at, Steps { count: steps.count + 1 })
  }
}

proof fn is_path(points: [Point], key: Text, at: Int, steps: Steps) {
  claim if arrives(points, key, at, steps.count) { has_path(points, key, at) }
}
