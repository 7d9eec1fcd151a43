// Who resents a verdict, and who can still bear to fly behind whom. Chance has no part in either.
import ./court { Case, CaseId, Court, Grudge, Role, Verdict }
import ./evidence { Reason, Side }
import ./flock { Flock, GooseId }
import ./formation { Refusals }
import ./law { Decision }
import ./quarrels { Quarrel }

// A goose won't follow one against whom its grudges add up to this.
pub const breaking_point = 2

pub data Outcome { winner: Side, reason: Reason, is_rehearing: Bool = false }

// The customs of the pond, for the claims: a verdict causes these grudges, and no others.
spec fn is_provoked(flock: Flock, quarrel: Quarrel, outcome: Outcome, grudge: Grudge) -> Bool {
  winner = quarrel.party(outcome.winner)
  loser = quarrel.party(outcome.winner.other())
  if not flock.lives_here(grudge.holder) or not flock.lives_here(winner) { return false }

  goose = flock.geese[grudge.holder]
  on_principle = if grudge.is_principled { 1 } else { 0 }
  for_rehearing = if outcome.is_rehearing { 1 } else { 0 }
  grudge.holder != winner
    and goose.creed != outcome.reason
    and grudge.is_principled == quarrel.facts.favors(goose.creed, outcome.winner.other())
    and match grudge.role {
      :loser => grudge.holder == loser
        and grudge.weight == quarrel.subject.stakes() + for_rehearing + on_principle
      :mate => grudge.holder != loser and goose.mate == loser and grudge.weight == 1 + on_principle
      :onlooker => grudge.holder != loser
        and goose.mate != loser
        and grudge.is_principled
        and grudge.weight == 1
      :heir(_) => false
    }
}

pub spec fn are_provoked(flock: Flock, quarrel: Quarrel, outcome: Outcome, held: [Grudge]) -> Bool {
  court.has_one_each(held) and every grudge: Grudge {
    held.has(grudge) == is_provoked(flock, quarrel, outcome, grudge)
  }
}

// The case's latest verdict has just the grudges that it would cause in this flock.
pub spec fn is_duly_resented(case: Case, flock: Flock) -> Bool {
  verdict = case.verdicts.last() else return false
  Decision { winner, reason, .. } = verdict.decision
  outcome = Outcome { winner, reason, is_rehearing: case.verdicts.size > 1 }
  are_provoked(flock, case.quarrel, outcome, verdict.grudges)
}

// It's worse to lose twice, or to have a thing taken back, than to lose it once.
fn hurt_of_losing(quarrel: Quarrel, is_rehearing: Bool) -> Int {
  quarrel.subject.stakes() + if is_rehearing { 1 } else { 0 }
}

fn grudge_of(id: GooseId, flock: Flock, quarrel: Quarrel, outcome: Outcome) -> Grudge? {
  claim if result is some(grudge) { grudge.holder == id }
  claim every grudge: Grudge {
    if grudge.holder == id
        and flock.lives_here(id)
        and flock.lives_here(quarrel.party(outcome.winner)) {
      (result == grudge) == is_provoked(flock, quarrel, outcome, grudge)
    }
  }

  Outcome { winner, reason, is_rehearing } = outcome
  goose = flock.geese[id]
  if id == quarrel.party(winner) or goose.creed == reason { return none }

  loser = quarrel.party(winner.other())
  (role, hurt) = if id == loser {
    (Role.loser, hurt_of_losing(quarrel, is_rehearing))
  } else if goose.mate == loser {
    (Role.mate, 1)
  } else {
    (Role.onlooker, 0)
  }

  is_principled = quarrel.facts.favors(goose.creed, winner.other())
  weight = if is_principled { hurt + 1 } else { hurt }
  if weight == 0 { none } else { Grudge { holder: id, role, is_principled, weight } }
}

// Returns the grudges that this verdict would cause. A bird who has retired can still win a
// rehearing, and nobody troubles to resent that.
pub fn provoked(flock: Flock, quarrel: Quarrel, outcome: Outcome) -> List<Grudge> uses nothing {
  claim are_provoked(flock, quarrel, outcome, result)

  if flock.geese[quarrel.party(outcome.winner)].is_retired { return [] }

  flock.residents().filter_map(id => grudge_of(id, flock, quarrel, outcome))
}

// Enters the grudges of the verdict that a case has just been given.
pub fn enter_provoked(edit court: Court, id: CaseId, flock: Flock) {
  proved require id < court.cases.size and court.cases[id].latest_grudges().is_empty()

  case = court.cases[id]
  Decision { winner, reason, .. } = case.verdicts[case.verdicts.size - 1].decision
  outcome = Outcome { winner, reason, is_rehearing: case.verdicts.size > 1 }
  caused = provoked(flock, case.quarrel, outcome)
  for at, grudge in caused {
    invariant court.cases[id].latest_grudges() == caused[..at]

    court.enter_grudge(id, grudge)
  }
}

// No goose resents a verdict given for the reason that it believes in, however it came by the
// grudge.
pub spec fn respects_creeds(court: Court, flock: Flock) -> Bool {
  every case in court.cases {
    every verdict in case.verdicts {
      every grudge in verdict.grudges {
        grudge.holder < flock.geese.size
          and flock.geese[grudge.holder].creed != verdict.decision.reason
      }
    }
  }
}

pub data Entry { grudge: Grudge, against: GooseId, case: CaseId }

// Returns the verdict that caused the grudge. Earlier hearings of its case have no part in it.
pub fn Entry.verdict(self, court: Court) -> Verdict {
  court.cases[@case].verdicts.last() else panic("a grudge comes from a verdict")
}

// The grudges that still count. It's worked out from the court record, and never stored.
pub data Ledger { entries: List<Entry> }

// What one bird holds against another, read straight off the court record for the claims.
pub spec fn ill_will(court: Court, flock: Flock, holder: GooseId, against: GooseId) -> Int {
  court.cases.sum(case => ill_will_from(case, flock, holder, against))
}

spec fn ill_will_from(case: Case, flock: Flock, holder: GooseId, against: GooseId) -> Int {
  verdict = case.verdicts.last() else return 0
  if case.quarrel.party(verdict.decision.winner) != against { return 0 }
  if not flock.lives_here(holder) or not flock.lives_here(against) { return 0 }
  weight_of(verdict.grudges, holder)
}

spec fn weight_of(held: [Grudge], holder: GooseId) -> Int {
  held.sum(grudge => if grudge.holder == holder { grudge.weight } else { 0 })
}

spec fn weight_in(entries: [Entry], holder: GooseId, against: GooseId) -> Int {
  entries.sum(entry => {
    if entry.grudge.holder == holder and entry.against == against { entry.grudge.weight } else { 0 }
  })
}

// Geese don't forget. A grudge lasts until its case is reheard, or either bird retires.
pub fn Ledger.new(court: Court, flock: Flock) -> Ledger uses nothing {
  claim every entry in result.entries { is_on_record(court, entry) }
  claim every id in 0..court.cases.size { counts_case(result.entries, court, flock, id) }

  // No grudge outlasts either bird's time on the pond, and none counts twice.
  claim every entry in result.entries {
    flock.lives_here(entry.grudge.holder) and flock.lives_here(entry.against)
  }

  claim has_no_repeats(result.entries)
  claim every holder: GooseId {
    every ahead: GooseId {
      weight_in(result.entries, holder, ahead) == ill_will(court, flock, holder, ahead)
    }
  }

  var entries = List<Entry>()
  for id, case in court.cases {
    invariant every holder: GooseId {
      every ahead: GooseId {
        weight_in(entries, holder, ahead)
          == court.cases[..id].sum(done => ill_will_from(done, flock, holder, ahead))
      }
    }

    verdict = case.verdicts.last() else continue
    against = case.winner(verdict)
    spec earlier = entries
    for at, grudge in verdict.grudges {
      invariant every holder: GooseId {
        every ahead: GooseId {
          weight_in(entries, holder, ahead)
            == weight_in(earlier, holder, ahead)
              + if ahead == against and flock.lives_here(holder) and flock.lives_here(ahead) {
                weight_of(verdict.grudges[..at], holder)
              } else {
                0
              }
        }
      }

      invariant every held in verdict.grudges[..at] {
        counts(entries, flock, Entry { grudge: held, against, case: id })
      }

      invariant has_no_repeats(entries) and every entry in entries {
        entry.case < id or (entry.case == id and verdict.grudges[..at].has(entry.grudge))
      }

      has_lapsed = flock.geese[grudge.holder].is_retired or flock.geese[against].is_retired
      if not has_lapsed { entries.push(Entry { grudge, against, case: id }) }
    }
  }

  Ledger { entries }
}

// The entries are the grudges of each case's latest verdict, between birds who live on the pond.
pub spec fn is_ledger_of(entries: [Entry], court: Court, flock: Flock) -> Bool {
  (every entry in entries {
    is_on_record(court, entry) and flock.lives_here(entry.against)
  }) and every id in 0..court.cases.size { counts_case(entries, court, flock, id) }
}

// A bird has at most one entry for each case.
pub spec fn has_no_repeats(entries: [Entry]) -> Bool {
  every later in 0..entries.size {
    every at in 0..later {
      entries[at].case != entries[later].case
        or entries[at].grudge.holder != entries[later].grudge.holder
    }
  }
}

// The entry names a case whose latest verdict caused the grudge, and was won by the bird it's
// against.
pub spec fn is_on_record(court: Court, entry: Entry) -> Bool {
  entry.case < court.cases.size
    and court.cases[entry.case].verdicts.last() is some(verdict)
    and verdict.grudges.has(entry.grudge)
    and court.cases[entry.case].quarrel.party(verdict.decision.winner) == entry.against
}

spec fn counts(entries: [Entry], flock: Flock, entry: Entry) -> Bool {
  entries.has(entry) or any id in [entry.grudge.holder, entry.against] {
    id < flock.geese.size and flock.geese[id].is_retired
  }
}

// No grudge of the case's latest verdict is left out, unless one of the birds has retired.
spec fn counts_case(entries: [Entry], court: Court, flock: Flock, id: CaseId) -> Bool {
  if id < court.cases.size and court.cases[id].verdicts.last() is some(verdict) {
    against = court.cases[id].quarrel.party(verdict.decision.winner)
    every grudge in verdict.grudges { counts(entries, flock, Entry { grudge, against, case: id }) }
  } else {
    true
  }
}

pub fn Ledger.between(self, holder: GooseId, against: GooseId) -> List<Entry> {
  @entries.filter(entry => entry.grudge.holder == holder and entry.against == against)
}

pub fn Ledger.total(self, holder: GooseId, against: GooseId) -> Int {
  claim result == weight_in(@entries, holder, against)

  @between(holder, against).sum(entry => entry.grudge.weight)
}

pub fn Ledger.will_follow(self, follower: GooseId, ahead: GooseId) -> Bool {
  claim result == (weight_in(@entries, follower, ahead) < 2)

  @total(follower, ahead) < breaking_point
}

pub fn Ledger.refusals(self, birds: [GooseId]) -> Refusals {
  claim every (follower, ahead) in result { birds.has(follower) and birds.has(ahead) }
  claim every follower in birds {
    every ahead in birds {
      result.has((follower, ahead)) == (weight_in(@entries, follower, ahead) >= 2)
    }
  }

  var refusals: Refusals = Set()
  for at, follower in birds {
    for done, ahead in birds {
      invariant every (a, b) in refusals { weight_in(@entries, a, b) >= 2 }
      invariant every a in birds[..at] {
        every b in birds { refusals.has((a, b)) or weight_in(@entries, a, b) < 2 }
      }

      invariant every b in birds[..done] {
        refusals.has((follower, b)) or weight_in(@entries, follower, b) < 2
      }

      if not @will_follow(follower, ahead) { refusals.add((follower, ahead)) }
    }
  }

  refusals
}
