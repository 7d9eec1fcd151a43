// The register of marriages: every change in a bird's marriage, and what caused it. The court
// record can't say that, as it's kept by case, and a rehearing may come after the verdicts of newer
// cases.
import ./court { CaseId }
import ./flock { Flock, GooseId }

pub type Cause = verdict(CaseId, hearing: Size) | retirement

// `was` and `now` are the bird's mates before and after, or none for single.
pub data Change { bird: GooseId, was: GooseId?, now: GooseId?, cause: Cause }

pub type Register { pub readonly changes: List<Change> = [] }  // Oldest first.

pub fn Register.new() -> Register { Register {} }

// Enters a change for each bird whose mate isn't the one that it had before.
pub fn Register.enter(edit self, before: Flock, after: Flock, cause: Cause) {
  for bird, goose in before.geese {
    now = after.geese[bird].mate
    if now != goose.mate { @changes.push(Change { bird, was: goose.mate, now, cause }) }
  }
}

// Returns none if the bird's marriage hasn't changed since it arrived.
pub fn Register.latest(self, bird: GooseId) -> Change? {
  @changes.last_where(change => change.bird == bird)
}

pub fn Register.left_single_by(self, id: CaseId, hearing: Size) -> List<Change> {
  @changes.filter(change => change.cause == :verdict(id, hearing) and change.now is none)
}

// Returns the mate that a bird has lost, in a change that left it single.
pub fn Change.former_mate(self) -> GooseId { @was else panic("only a married bird is left single") }
