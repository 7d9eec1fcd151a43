import random

fn flock_of(size: Size) -> List<GooseId> { List.filled_by(size, id => id) }

fn refusals_where(size: Size, refuses: fn(GooseId, GooseId) -> Bool) -> Refusals {
  var refusals: Refusals = Set()
  for follower in 0..size {
    for ahead in 0..size {
      if refuses(follower, ahead) { refusals.add((follower, ahead)) }
    }
  }

  refusals
}

fn v_where(size: Size, refuses: fn(GooseId, GooseId) -> Bool) -> List<GooseId> {
  largest_v(flock_of(size), refusals_where(size, refuses))
}

test "one bird who will follow nobody can lead, but a second stays behind" {
  expect v_where(5, (follower, _) => follower == 3) == [3, 0, 1, 2, 4]
  expect v_where(5, (follower, _) => follower >= 3).size == 4
}

test "two birds whom nobody will follow fly at the tips, but a third stays behind" {
  expect v_where(5, (_, ahead) => ahead < 2) == [2, 3, 4, 0, 1]
  expect v_where(5, (_, ahead) => ahead < 3).size == 4
}

test "single file isn't a V" {
  expect v_where(5, (follower, ahead) => follower != ahead + 1) == [0, 1]
}

test "a flock with nothing but refusals sends one bird, and an empty one sends none" {
  expect v_where(5, (_, _) => true) == [0]
  expect v_where(0, (_, _) => false).is_empty()
}

test "a full pond with one outcast, where every order of the rest has to be tried" {
  outcast = flock.pond_capacity - 1
  line = v_where(flock.pond_capacity, (follower, ahead) => follower == outcast or ahead == outcast)
  expect line == flock_of(outcast)
}

fn v_led_by(leader: GooseId, refuses: fn(GooseId, GooseId) -> Bool) -> List<GooseId> {
  largest_v_led_by(leader, flock_of(5), refusals_where(5, refuses))
}

test "a named leader takes the front, and the rest follow by seniority" {
  expect v_led_by(3, (_, _) => false) == [3, 0, 1, 2, 4]
  expect v_led_by(3, (follower, ahead) => follower == 0 and ahead == 3) == [3, 1, 2, 0, 4]
}

test "a named leader is displaced if he would cost a place, and has no better place for it" {
  expect v_led_by(4, (follower, _) => follower == 3) == [3, 0, 1, 2, 4]
  expect v_led_by(4, (follower, ahead) => follower == 4 or ahead == 4) == [0, 1, 2, 3]
}

test "if a bird has to stay behind anyway, a named leader can change which" {
  expect v_led_by(3, (follower, _) => follower >= 3) == [3, 0, 1, 2]
  expect v_led_by(4, (follower, _) => follower >= 3) == [4, 0, 1, 2]
}

// Lists every V of every size, a place at a time.
fn every_v(size: Size, refusals: Refusals) -> List<List<GooseId>> {
  var all = List<List<GooseId>>(), latest: List<List<GooseId>> = [[]]
  for place in 0..size {
    ahead = if place <= 2 { 0 } else { place - 2 }
    latest = latest.flat_map(line => {
      flock_of(size)
        .filter(
          bird => not line.has(bird) and (place == 0 or not refusals.has((bird, line[ahead])))
        )
        .map(bird => line + [bird])
    })

    all += latest
  }

  all
}

test "the V is the largest, then the named leader's, then the most senior" (seed: u16) {
  var rng = random.new(seed), refusals: Refusals = Set()
  for _ in 0..rng.below(60) { refusals.add((rng.below(6), rng.below(6))) }

  all = every_v(6, refusals)
  leaders: List<GooseId?> = [none, 0, 1, 2, 3, 4, 5]
  for leader in leaders {
    expect largest_v_led_by(leader, flock_of(6), refusals)
      == all.min_by(v => (-v.size, v[0] != leader, v))
  }
}
