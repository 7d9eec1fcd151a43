// Who could go south today, and the bird who is named to lead them.
part of game

pub data Flight {
  v: List<GooseId>,
  left_behind: List<GooseId>,
  displaced_leader: GooseId?,  // The named leader, if he isn't in front.
}

// Only birds of the pond fly, each in one place, and none behind a bird that it resents by 2 or
// more.
spec fn Game.can_fly(self, v: [GooseId]) -> Bool {
  every at in 0..v.size {
    @flock.lives_here(v[at])
      and (every earlier in 0..at { v[earlier] != v[at] })
      and if at > 0 {
        grudges.ill_will(@court, @flock, v[at], v[max(at - 2, 0)]) < 2
      }
  }
}

spec fn Game.can_all_fly(self) -> Bool {
  any v: List<GooseId> {
    @can_fly(v) and every id: GooseId {
      if @flock.lives_here(id) { v.has(id) }
    }
  }
}

// Returns every refusal on the pond. The flight is formed from these, and `why v` traces them.
pub fn Game.refusals(self) -> Refusals {
  claim every follower: GooseId {
    every ahead: GooseId {
      result.has((follower, ahead))
        == (@flock.lives_here(follower)
          and @flock.lives_here(ahead)
          and grudges.ill_will(@court, @flock, follower, ahead) >= 2)
    }
  }

  @ledger().refusals(@flock.residents())
}

// Returns what would happen if the flock left now.
pub fn Game.flight(self) -> Flight {
  claim @can_fly(result.v)
  claim every id: GooseId {
    result.left_behind.has(id) == (@flock.lives_here(id) and not result.v.has(id))
  }

  claim result.left_behind.is_empty() == @can_all_fly()

  // The refusals are by themselves enough to rule out any larger V.
  claim every other: List<GooseId> {
    if formation.is_v(other, @flock.residents(), @refusals()) { other.size <= result.v.size }
  }

  // The named leader is in front if any V as large allows it. If not, the V is as with nobody
  // named.
  claim if @leader is some(named) {
    formation.leads_if_able(named, result.v, @flock.residents(), @refusals())
  }

  claim if @leader is not none and result.v.first() == @leader {
    result.displaced_leader is none
  } else {
    result.displaced_leader == @leader
      and result.v == formation.largest_v(@flock.residents(), @refusals())
  }

  residents = @flock.residents()
  v = formation.largest_v_led_by(@leader, residents, @refusals())
  prove every other: List<GooseId> {
    if @can_fly(other) and every id in residents { other.has(id) } { v.size >= residents.size }
  } by {
    pigeonhole(residents, id => id, other)
  }

  Flight {
    v,
    left_behind: residents.filter(id => not v.has(id)),
    displaced_leader: if v.first() == @leader { none } else { @leader },
  }
}

pub spec fn differs_only_in_leader(was: Game, now: Game) -> Bool {
  identical(now, Game { ..was, leader: now.leader })
}

// With none, it leaves the post vacant.
pub fn Game.name_leader(edit self, leader: GooseId?) {
  require not @is_over and not @is_moot
  require leader is not some(named)
    or (named < @flock.geese.size and not @flock.geese[named].is_retired)

  claim @leader == leader and differs_only_in_leader(old self, self)

  @leader = leader
}
