// What a gosling takes on from its mother. The rule comes first, for the claims, and then the code.
import ./court { Case, Court, Grudge }
import ./flock { Flock, GooseId }
import ./grudges { Entry, Ledger }
import ./seasons { Happening }

// The flock just before a gosling hatched, and once any bird has retired to make room for it.
spec data Hatching { before: Flock, after: Flock, mother: GooseId, gosling: GooseId }

// The mother held this grudge over the case, just before the hatching.
spec fn Hatching.mother_held(self, case: Case, grudge: Grudge) -> Bool {
  case.verdicts.last() is some(verdict)
    and verdict.grudges.has(grudge)
    and grudge.holder == @mother
    and @before.lives_here(case.quarrel.party(verdict.decision.winner))
}

spec fn Hatching.goes_against_creed(self, case: Case) -> Bool {
  case.verdicts.last() is some(verdict)
    and @after.geese.get(@gosling) is some(goose)
    and goose.creed == verdict.decision.reason
}

spec fn Hatching.is_heirloom(self, case: Case, grudge: Grudge) -> Bool {
  case.verdicts.last() is some(verdict)
    and @after.lives_here(case.quarrel.party(verdict.decision.winner))
    and not @goes_against_creed(case)
    and grudge.holder == @gosling
    and grudge.role == :heir(@mother)
    and not grudge.is_principled
    and any hers in verdict.grudges { @mother_held(case, hers) and hers.weight == grudge.weight }
}

// The record has gained each of the gosling's heirlooms, and is otherwise as it was.
spec fn Hatching.is_recorded(self, was: Court, now: Court) -> Bool {
  now.cases.size == was.cases.size and every id, case in was.cases {
    court.differs_in_grudges(case, now.cases[id]) and every grudge: Grudge {
      now.cases[id].latest_grudges().has(grudge)
        == (case.latest_grudges().has(grudge) or @is_heirloom(case, grudge))
    }
  }
}

// The gosling's belief keeps it from at least one of its mother's grudges.
spec fn Hatching.passes_some_over(self, was: Court) -> Bool {
  any case in was.cases {
    @goes_against_creed(case) and any hers in case.latest_grudges() { @mother_held(case, hers) }
  }
}

// The season's gosling, if it has one, begins with exactly what it inherits, and knows if it passed
// any over. Otherwise the record is as it was.
pub spec fn is_bequeathed(
  happenings: [Happening],
  before: Flock,
  after: Flock,
  was: Court,
  now: Court,
) -> Bool {
  (identical(now, was) or any happening in happenings { happening is :goslings(_, _) })
    and every happening in happenings {
      if happening is :goslings(mother, gosling) {
        hatching = Hatching { before, after, mother, gosling }
        gosling == before.geese.size
          and hatching.is_recorded(was, now)
          and after.geese.get(gosling)?.passed_over_a_grudge == hatching.passes_some_over(was)
      }
    }
}

// `before` is the flock as it was before these happenings.
pub fn bequeath(happenings: [Happening], before: Flock, edit flock: Flock, edit court: Court) {
  proved require flock.follows_from(before) and grudges.respects_creeds(court, before)

  // At most one gosling stays. It's new to the pond, and its mother was living there.
  proved require every at, happening in happenings {
    if happening is :goslings(mother, gosling) {
      before.lives_here(mother)
        and gosling == before.geese.size
        and flock.lives_here(gosling)
        and every earlier in happenings[..at] { earlier is not :goslings(_, _) }
    }
  }

  claim is_bequeathed(happenings, before, flock, old court, court)
  claim grudges.respects_creeds(court, flock)

  some(:goslings(mother, gosling)) =
    happenings.first_where(happening => happening is :goslings(_, _)) else return

  // A mother may have retired to make room for her gosling, so her grudges are read as they were.
  ledger = Ledger(court, before)
  flock.geese[gosling].passed_over_a_grudge = hand_down(edit court, ledger, flock, mother, gosling)
}

// Returns true if the gosling passes any over, as it believes in the reason for their verdicts.
fn hand_down(
  edit court: Court,
  ledger: Ledger,
  flock: Flock,
  mother: GooseId,
  gosling: GooseId,
) -> Bool {
  proved require grudges.has_no_repeats(ledger.entries)
  proved require every entry in ledger.entries { grudges.is_on_record(court, entry) }
  proved require every case in court.cases {
    every held in case.latest_grudges() { held.holder != gosling }
  }

  claim every before: Flock {
    if grudges.is_ledger_of(ledger.entries, old court, before) and before.lives_here(mother) {
      hatching = Hatching { before, after: flock, mother, gosling }
      hatching.is_recorded(old court, court) and result == hatching.passes_some_over(old court)
    }
  }

  var has_passed_over = false
  for at, entry in ledger.entries {
    invariant has_handed_down(old court, court, flock, ledger.entries[..at], mother, gosling)
    invariant has_passed_over == any done in ledger.entries[..at] {
      done.grudge.holder == mother and is_against_creed(old court, flock, done, gosling)
    }

    if entry.grudge.holder != mother { continue }
    if court.cases[entry.case].verdicts.last()?.decision.reason == flock.geese[gosling].creed {
      has_passed_over = true
    } else if not flock.geese[entry.against].is_retired {
      heirloom = Grudge {
        ..entry.grudge,
        holder: gosling,
        role: :heir(mother),
        is_principled: false,
      }

      court.enter_grudge(entry.case, heirloom)
    }
  }

  has_passed_over
}

spec fn is_against_creed(court: Court, flock: Flock, entry: Entry, gosling: GooseId) -> Bool {
  court.cases.get(entry.case)?.verdicts.last()?.decision.reason == flock.geese.get(gosling)?.creed
}

// The record once `hand_down` has been through these entries.
spec fn has_handed_down(
  was: Court,
  now: Court,
  flock: Flock,
  entries: [Entry],
  mother: GooseId,
  gosling: GooseId,
) -> Bool {
  now.cases.size == was.cases.size and every id, case in was.cases {
    court.differs_in_grudges(case, now.cases[id]) and every grudge: Grudge {
      is_new = any entry in entries {
        entry.case == id
          and entry.grudge.holder == mother
          and flock.lives_here(entry.against)
          and not is_against_creed(was, flock, entry, gosling)
          and grudge
            == Grudge { ..entry.grudge, holder: gosling, role: :heir(mother), is_principled: false }
      }

      now.cases[id].latest_grudges().has(grudge) == (case.latest_grudges().has(grudge) or is_new)
    }
  }
}
