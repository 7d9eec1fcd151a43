fn flock_of(size: Size) -> List<GooseId> { List.filled_by(size, id => id) }

fn refusals_where(size: Size, refuses: fn(GooseId, GooseId) -> Bool) -> Refusals {
  var refusals: Refusals = Set()
  for follower in 0..size {
    for ahead in 0..size {
      if refuses(follower, ahead) { refusals.add((follower, ahead)) }
    }
  }

  refusals
}

fn v_where(size: Size, refuses: fn(GooseId, GooseId) -> Bool) -> List<GooseId> {
  largest_v(flock_of(size), refusals_where(size, refuses))
}

test "one bird who will follow nobody can lead, but a second stays behind" {
  expect v_where(5, (follower, _) => follower == 3) == [3, 0, 1, 2, 4]
  expect v_where(5, (follower, _) => follower >= 3).size == 4
}

test "two birds whom nobody will follow fly at the tips, but a third stays behind" {
  expect v_where(5, (_, ahead) => ahead < 2) == [2, 3, 4, 0, 1]
  expect v_where(5, (_, ahead) => ahead < 3).size == 4
}

test "single file isn't a V" {
  expect v_where(5, (follower, ahead) => follower != ahead + 1) == [0, 1]
}

test "a flock with nothing but refusals sends one bird, and an empty one sends none" {
  expect v_where(5, (_, _) => true) == [0]
  expect v_where(0, (_, _) => false).is_empty()
}

test "a full pond with one outcast, where every order of the rest has to be tried" {
  outcast = flock.pond_capacity - 1
  line = v_where(flock.pond_capacity, (follower, ahead) => follower == outcast or ahead == outcast)
  expect line == flock_of(outcast)
}
