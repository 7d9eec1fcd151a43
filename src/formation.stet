// Forming the V. A V is a list of birds: the leader, and then the left and right arms by turns, so
// that the arms never differ by more than one bird.
import ./flock { GooseId }

// The first bird of each pair won't fly behind the second.
pub type Refusals = Set<(GooseId, GooseId)>

// Only birds of the flock fly, each in one place, and none behind a bird that it refuses.
pub spec fn is_v(line: [GooseId], birds: [GooseId], refusals: Refusals) -> Bool {
  every at in 0..line.size {
    birds.has(line[at])
      and (every earlier in 0..at { line[earlier] != line[at] })
      and if at > 0 {
        not refusals.has((line[at], line[if at <= 2 { 0 } else { at - 2 }]))
      }
  }
}

// Returns a V with as many of the birds as any V could take.
pub fn largest_v(birds: [GooseId], refusals: Refusals) -> List<GooseId> uses nothing {
  claim is_v(result, birds, refusals)
  claim result.size < birds.size or every bird in birds { result.has(bird) }
  claim every other: List<GooseId> {
    if is_v(other, birds, refusals) { result.size >= other.size }
  }

  line = extend([], birds, refusals)
  prove every other: List<GooseId> {
    if is_v(other, birds, refusals) { other.size <= birds.size }
  } by {
    pigeonhole(other, bird => bird, birds)
  }

  proof pigeonhole(line, bird => bird, birds)
  line
}

// The bird is at the front of the line, or else every V that it could lead is smaller.
pub spec fn leads_if_able(
  bird: GooseId,
  line: [GooseId],
  birds: [GooseId],
  refusals: Refusals,
) -> Bool {
  line.first() == bird or every other: List<GooseId> {
    if is_v(other, birds, refusals) and other.first() == bird { other.size < line.size }
  }
}

// Returns a largest V with the leader in front. If there's none, it's as if nobody had been named.
pub fn largest_v_led_by(leader: GooseId?, birds: [GooseId], refusals: Refusals) -> List<GooseId>
    uses nothing {
  proved require if leader is some(bird) { birds.has(bird) }

  // Whoever is named, the V is as large as any.
  claim is_v(result, birds, refusals)
  claim result.size < birds.size or every bird in birds { result.has(bird) }
  claim every other: List<GooseId> {
    if is_v(other, birds, refusals) { result.size >= other.size }
  }

  claim if leader is some(bird) { leads_if_able(bird, result, birds, refusals) }
  claim (leader is not none and result.first() == leader) or result == largest_v(birds, refusals)

  usual = largest_v(birds, refusals)
  named = leader else return usual
  led = extend([named], birds, refusals)
  proof pigeonhole(led, bird => bird, birds)
  if led.size == usual.size { led } else { usual }
}

fn can_join(bird: GooseId, line: [GooseId], refusals: Refusals) -> Bool {
  not line.has(bird) and (line.is_empty() or not refusals.has((bird, line[max(line.size - 2, 0)])))
}

// Tries every order for the rest of the birds, which is affordable only because the pond is small.
fn extend(line: [GooseId], birds: [GooseId], refusals: Refusals) -> List<GooseId> {
  proved require is_v(line, birds, refusals)

  claim is_v(result, birds, refusals)
  claim begins_with(result, line)
  claim every other: List<GooseId> {
    if is_v(other, birds, refusals) and begins_with(other, line) {
      result.size >= min(other.size, birds.size)
    }
  }

  var best = copy line
  for at, bird in birds {
    // The best so far is a V that carries on from the line, so it has the same leader.
    invariant is_v(best, birds, refusals) and begins_with(best, line)
    invariant every other: List<GooseId> {
      if is_v(other, birds, refusals)
          and begins_with(other, line)
          and other.size > line.size
          and birds[..at].has(other[line.size]) {
        best.size >= min(other.size, birds.size)
      }
    }

    if best.size >= birds.size { return best }
    if not can_join(bird, line, refusals) { continue }
    found = extend(line + [bird], birds, refusals)
    if found.size > best.size { best = found }
  }

  best
}

spec fn begins_with(whole: [GooseId], start: [GooseId]) -> Bool {
  whole.size >= start.size and every at in 0..start.size { whole[at] == start[at] }
}
