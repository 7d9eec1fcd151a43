// The register of marriages: every change in a bird's marriage, and what caused it. The court
// record can't say that, as it's kept by case, and a rehearing may come after the verdicts of newer
// cases.
import ./court { CaseId }
import ./flock { Flock, Goose, GooseId }

pub type Cause = verdict(CaseId, hearing: Size) | retirement

// `was` and `now` are the bird's mates before and after, or none for single.
pub data Change { bird: GooseId, was: GooseId?, now: GooseId?, cause: Cause }

pub type Register { pub readonly changes: List<Change> = [] }  // Oldest first.
  claim every change in @changes { change.was != change.now }

pub fn Register.new() -> Register { Register {} }

// Maud and Hector arrive married, and so do Agnes and Clive.
spec fn mate_on_arrival(bird: GooseId) -> GooseId? {
  match bird {
    0 => 3
    3 => 0
    2 => 5
    5 => 2
    else => none
  }
}

// Each bird has the mate that its latest entry gives it, or else the one that it arrived with.
pub spec fn Register.accounts_for(self, flock: Flock) -> Bool {
  // The last bird who arrives married is number 5. With him already in the flock, a newcomer can't
  // get a number that `mate_on_arrival` gives a mate.
  flock.geese.size > 5
    and (every change in @changes { change.bird < flock.geese.size })
    and every bird, goose in flock.geese {
      goose.mate == if @latest(bird) is some(change) { change.now } else { mate_on_arrival(bird) }
    }
}

// The register has gained an entry with this cause for each bird whose mate differs between the two
// flocks, and is otherwise as it was.
pub spec fn is_entered(
  was: Register,
  now: Register,
  before: Flock,
  after: Flock,
  cause: Cause,
) -> Bool {
  was.changes.is_prefix_of(now.changes)
    and are_changes(now.changes[was.changes.size..], before.geese, after.geese, cause)
}

spec fn are_changes(changes: [Change], before: [Goose], after: [Goose], cause: Cause) -> Bool {
  before.size <= after.size
    and (every later in 0..changes.size {
      every at in 0..later { changes[at].bird < changes[later].bird }
    })
    and every change: Change {
      changes.has(change)
        == (change.bird < before.size
          and change.was == before[change.bird].mate
          and change.now == after[change.bird].mate
          and change.was != change.now
          and change.cause == cause)
    }
}

// Enters a change for each bird whose mate isn't the one that it had before.
pub fn Register.enter(edit self, before: Flock, after: Flock, cause: Cause) {
  proved require before.geese.size <= after.geese.size

  claim is_entered(old self, self, before, after, cause)
  claim every bird in 0..after.geese.size {
    if bird < before.geese.size and before.geese[bird].mate != after.geese[bird].mate {
      @latest(bird)
        == Change { bird, was: before.geese[bird].mate, now: after.geese[bird].mate, cause }
    } else {
      @latest(bird) == (old self).latest(bird)
    }
  }

  for bird, goose in before.geese {
    now = after.geese[bird].mate
    if now != goose.mate { @changes.push(Change { bird, was: goose.mate, now, cause }) }
  }
}

// Returns none if the bird's marriage hasn't changed since it arrived.
pub fn Register.latest(self, bird: GooseId) -> Change? {
  @changes.last_where(change => change.bird == bird)
}

pub fn Register.left_single_by(self, id: CaseId, hearing: Size) -> List<Change> {
  @changes.filter(change => change.cause == :verdict(id, hearing) and change.now is none)
}

// Returns the mate that a bird has lost, in a change that left it single.
pub fn Change.former_mate(self) -> GooseId { @was else panic("only a married bird is left single") }
