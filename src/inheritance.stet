// What a gosling takes on from its mother. This module only defines that for the claims, and
// `Game.begin_season` is proved to follow it.
import ./court { Case, Court, Grudge }
import ./flock { Flock, GooseId }

// The flock just before a gosling hatched, and once any bird has retired to make room for it.
pub spec data Hatching { before: Flock, after: Flock, mother: GooseId, gosling: GooseId }

// The mother held this grudge over the case, just before the hatching.
spec fn Hatching.mother_held(self, case: Case, grudge: Grudge) -> Bool {
  case.verdicts.last() is some(verdict)
    and verdict.grudges.has(grudge)
    and grudge.holder == @mother
    and @before.lives_here(case.quarrel.party(verdict.decision.winner))
}

spec fn Hatching.goes_against_creed(self, case: Case) -> Bool {
  case.verdicts.last() is some(verdict)
    and @after.geese.get(@gosling) is some(goose)
    and goose.creed == verdict.decision.reason
}

spec fn Hatching.is_heirloom(self, case: Case, grudge: Grudge) -> Bool {
  case.verdicts.last() is some(verdict)
    and @after.lives_here(case.quarrel.party(verdict.decision.winner))
    and not @goes_against_creed(case)
    and grudge.holder == @gosling
    and grudge.role == :heir(@mother)
    and not grudge.is_principled
    and any hers in verdict.grudges { @mother_held(case, hers) and hers.weight == grudge.weight }
}

// The record has gained each of the gosling's heirlooms, and is otherwise as it was.
pub spec fn Hatching.is_recorded(self, was: Court, now: Court) -> Bool {
  now.cases.size == was.cases.size and every id, case in was.cases {
    court.differs_in_grudges(case, now.cases[id]) and every grudge: Grudge {
      now.cases[id].latest_grudges().has(grudge)
        == (case.latest_grudges().has(grudge) or @is_heirloom(case, grudge))
    }
  }
}

// The gosling's belief keeps it from at least one of its mother's grudges.
pub spec fn Hatching.passes_some_over(self, was: Court) -> Bool {
  any case in was.cases {
    @goes_against_creed(case) and any hers in case.latest_grudges() { @mother_held(case, hers) }
  }
}
