// The court record: the lawbook, every case, and every verdict. Only this module can write in it.
import ./calendar { Date }
import ./evidence { Reason, Side }
import ./flock { GooseId }
import ./law { Decision, Lawbook }
import ./quarrels { Quarrel }

// An index in `Court.cases`, and one in `Lawbook.rulings`. The player sees both counted from 1.
pub type CaseId = Size
pub type RulingId = Size

// How the holder of a grudge came into the case.
pub type Role = loser | mate | onlooker | heir(mother: GooseId)

// A grudge is kept inside the verdict that caused it, and is against that verdict's winner, so
// there can't be one without a ruling behind it.
pub data Grudge {
  holder: GooseId,
  role: Role,
  is_principled: Bool,  // The reason that the holder believes in was on the losing side.
  weight: Int,
}

pub spec fn has_one_each(grudges: [Grudge]) -> Bool {
  every later in 0..grudges.size {
    every at in 0..later { grudges[at].holder != grudges[later].holder }
  }
}

pub data Verdict {
  decision: Decision,
  date: Date,
  new_ruling: RulingId?,  // This is none if the geese reached the verdict by themselves.
  grudges: List<Grudge> = [],
}

pub data Case { quarrel: Quarrel, verdicts: List<Verdict> = [], is_waiting: Bool = true }

pub type Court { pub readonly book: Lawbook, pub readonly cases: List<Case> }
  // Every verdict that was ever given can be traced to the player's rulings.
  claim every case in @cases {
    every verdict in case.verdicts { is_traceable(@book, case.quarrel, verdict.decision) }
  }
  // No case stays closed on a ruling that has been overturned.
  claim every case in @cases {
    case.is_waiting
      or (case.verdicts.last() is some(verdict)
        and law.rests_on(@book, verdict.decision.reason, verdict.decision.grounds))
  }
  // No bird holds two grudges over one verdict.
  claim every case in @cases {
    every verdict in case.verdicts { has_one_each(verdict.grudges) }
  }
  // Every ruling was made by the player in some case, so `why` can always say where.
  claim every ruling in 0..@book.rulings.size { was_made_in(@cases, ruling) }
  // Nothing on the record is ever rewritten, and a new verdict is the one that the laws then give.
  claim every method { only_adds_judgments(old self, self) }
  // There's just one way to put a grudge on the record.
  claim every method except [enter_grudge] {
    every id, case in @cases {
      every at, verdict in case.verdicts {
        verdict.grudges == ((old @cases).get(id)?.verdicts.get(at)?.grudges else [])
      }
    }
  }
  // Only the oldest waiting case is ever heard, so a reopened one comes before any newer case.
  claim every method {
    every id, case in old @cases {
      if id < @cases.size and @cases[id].verdicts.size > case.verdicts.size {
        is_first_in_line(old @cases, id)
      }
    }
  }

spec fn is_first_in_line(cases: [Case], id: CaseId) -> Bool {
  id < cases.size and cases[id].is_waiting and every case in cases[..id] { not case.is_waiting }
}

spec fn was_made_in(cases: [Case], ruling: Int) -> Bool {
  any case in cases {
    any verdict in case.verdicts { verdict.new_ruling is some(made) and made == ruling }
  }
}

spec fn is_kept(was: Verdict, now: Verdict) -> Bool {
  now == Verdict { ..was, grudges: now.grudges } and was.grudges.is_prefix_of(now.grudges)
}

spec fn only_adds_judgments(was: Court, now: Court) -> Bool {
  now.cases.size >= was.cases.size and every id, case in now.cases {
    if id < was.cases.size {
      identical(case.quarrel, was.cases[id].quarrel)
        and case.verdicts.size >= was.cases[id].verdicts.size
        and every at, verdict in case.verdicts {
          if at < was.cases[id].verdicts.size {
            is_kept(was.cases[id].verdicts[at], verdict)
          } else {
            law.is_judgment(now.book, case.quarrel.facts, verdict.decision)
          }
        }
    } else {
      case.verdicts.is_empty()
    }
  }
}

// The reason is true of the winner, and the verdict cites at least one ruling, all for that reason.
spec fn is_traceable(book: Lawbook, quarrel: Quarrel, decision: Decision) -> Bool {
  quarrel.facts.favors(decision.reason, decision.winner)
    and decision.grounds.size > 0
    and every at in decision.grounds {
      at < book.rulings.size and book.rulings[at].reason == decision.reason
    }
}

pub fn Court.new() -> Court { Court { book: Lawbook(), cases: [] } }

pub fn Case.winner(self, verdict: Verdict) -> GooseId { @quarrel.party(verdict.decision.winner) }

pub fn Case.loser(self, verdict: Verdict) -> GooseId {
  @quarrel.party(verdict.decision.winner.other())
}

pub spec fn Case.latest_grudges(self) -> [Grudge] {
  if @verdicts.last() is some(verdict) { verdict.grudges } else { [] }
}

// Says whether a goose has ever lost this case by the ruling, whatever has happened since.
pub fn Case.was_lost_by(self, ruling: RulingId) -> Bool {
  @verdicts.any(verdict => verdict.decision.grounds.has(ruling))
}

pub fn Court.file(edit self, take quarrel: Quarrel) { @cases.push(Case { quarrel }) }

// Cases are heard in the order that they were filed.
pub fn Court.next_case(self) -> CaseId? {
  claim (result is none) == @cases.all(case => not case.is_waiting)
  claim if result is some(id) { is_first_in_line(@cases, id) }

  @cases.find_where(case => case.is_waiting)
}

// The geese try the case themselves. Returns false if it has to go to the player.
pub fn Court.apply_law(edit self, id: CaseId, date: Date) -> Bool {
  require id < @cases.size
  proved require is_first_in_line(@cases, id)

  claim @book == old @book
  claim result == any reason: Reason {
    any side: Side { law.settles(@book, @cases[id].quarrel.facts, reason, side) }
  }

  claim if result { hears_only(old self, self, id) } else { identical(self, old self) }

  decision = @book.decide(@cases[id].quarrel.facts) else return false
  @cases[id].verdicts.push(Verdict { decision, date, new_ruling: none })
  @cases[id].is_waiting = false
  true
}

// The case is closed by just one more verdict, which is the one that these laws give.
spec fn is_heard_once(was: Case, now: Case, book: Lawbook) -> Bool {
  identical(now.quarrel, was.quarrel)
    and not now.is_waiting
    and now.verdicts.size == was.verdicts.size + 1
    and now.verdicts[..was.verdicts.size] == was.verdicts
    and law.is_judgment(book, now.quarrel.facts, now.verdicts[was.verdicts.size].decision)
}

spec fn hears_only(was: Court, now: Court, heard: CaseId) -> Bool {
  now.cases.size == was.cases.size and every id, case in was.cases {
    if id == heard {
      is_heard_once(case, now.cases[id], now.book) and now.cases[id].latest_grudges().is_empty()
    } else {
      identical(now.cases[id], case)
    }
  }
}

// The player decides a case that the laws can't. The verdict comes from applying the new ruling,
// exactly as the geese will from now on.
pub fn Court.rule(edit self, id: CaseId, winner: Side, reason: Reason, date: Date) {
  require id < @cases.size
  proved require is_first_in_line(@cases, id)
  require @book.decide(@cases[id].quarrel.facts) is none
  require @book.allows(@cases[id].quarrel.facts, winner, reason)

  claim hears_only(old self, self, id)
  claim @cases[id].verdicts.last() is some(verdict)
    and verdict.decision.winner == winner
    and verdict.decision.reason == reason
    and verdict.new_ruling == (old @book).rulings.size

  // The verdict cites the new ruling, so overturning that would reopen the case.
  claim @cases[id].was_lost_by((old @book).rulings.size)

  @book.add_ruling(@cases[id].quarrel.facts, winner, reason)
  decision = @book.decide(@cases[id].quarrel.facts) else panic("a ruling settles its own case")
  @cases[id].verdicts.push(Verdict { decision, date, new_ruling: @book.rulings.size - 1 })
  @cases[id].is_waiting = false
}

// Reopens the cases that were lost by the ruling, and no others. Their facts and verdicts stay on
// the record.
pub fn Court.overturn(edit self, ruling: RulingId) {
  require ruling < @book.rulings.size

  claim law.has_struck_out(old @book, @book, [ruling])
  claim @cases.size == (old @cases).size
  claim every id in 0..@cases.size { is_reopened_fairly((old @cases)[id], @cases[id], [ruling]) }

  @book.overturn(ruling)
  for edit case in @cases {
    if case.was_lost_by(ruling) { case.is_waiting = true }
  }
}

spec fn is_lost_by_any(case: Case, rulings: [RulingId]) -> Bool {
  any verdict in case.verdicts {
    any ruling in rulings { verdict.decision.grounds.has(ruling) }
  }
}

pub fn Court.cases_lost_by(self, rulings: [RulingId]) -> List<CaseId> {
  // The queue that the player is shown has just the cases that overturning would reopen.
  claim every id: CaseId {
    result.has(id) == (@cases.get(id) is some(case) and is_lost_by_any(case, rulings))
  }

  var cases = List<CaseId>()
  for id, case in @cases {
    if rulings.any(ruling => case.was_lost_by(ruling)) { cases.push(id) }
  }

  cases
}

spec fn is_due(case: Case, fallen: [RulingId]) -> Bool {
  case.is_waiting or is_lost_by_any(case, fallen)
}

pub spec fn is_reopened_fairly(was: Case, now: Case, fallen: [RulingId]) -> Bool {
  identical(now.quarrel, was.quarrel)
    and now.verdicts == was.verdicts
    and now.is_waiting == is_due(was, fallen)
}

// The cases that were due have each been heard once, as far as the one that's now at the bench. The
// rest of them are waiting, and no new case has been filed ahead of them. No other case is touched.
pub spec fn works_through_queue(was: Court, now: Court, fallen: [RulingId]) -> Bool {
  bench = now.next_case() else now.cases.size
  now.cases.size >= was.cases.size
    and (bench >= was.cases.size or now.cases.size == was.cases.size)
    and every id, case in was.cases {
      if id < bench and is_due(case, fallen) {
        is_heard_once(case, now.cases[id], now.book)
      } else {
        is_reopened_fairly(case, now.cases[id], fallen)
      }
    }
}

// Nothing has changed but the grudges of the case's latest verdict.
pub spec fn changes_only_grudges(was: Court, now: Court, changed: CaseId) -> Bool {
  identical(now.book, was.book)
    and now.cases.size == was.cases.size
    and every id, case in was.cases {
      if id == changed {
        differs_in_grudges(case, now.cases[id])
      } else {
        identical(now.cases[id], case)
      }
    }
}

pub spec fn differs_in_grudges(was: Case, now: Case) -> Bool {
  latest = was.verdicts.size - 1
  identical(now.quarrel, was.quarrel)
    and now.is_waiting == was.is_waiting
    and now.verdicts.size == was.verdicts.size
    and if latest >= 0 {
      now.verdicts[..latest] == was.verdicts[..latest]
        and now.verdicts[latest]
          == Verdict { ..was.verdicts[latest], grudges: now.verdicts[latest].grudges }
    }
}

// Enters a grudge against the latest verdict in a case.
pub fn Court.enter_grudge(edit self, id: CaseId, grudge: Grudge) {
  require id < @cases.size
  proved require every held in @cases[id].latest_grudges() { held.holder != grudge.holder }

  claim changes_only_grudges(old self, self, id)
  claim @cases[id].latest_grudges() == (old @cases)[id].latest_grudges() + [grudge]

  latest = @cases[id].verdicts.size - 1
  @cases[id].verdicts[latest].grudges.push(grudge)
}

// Returns the case in which the player made this ruling, and the verdict that it gave.
pub fn Court.origin(self, ruling: RulingId) -> (CaseId, Verdict) {
  require ruling < @book.rulings.size

  claim never panics
  claim result.0 < @cases.size and @cases[result.0].verdicts.has(result.1)
  claim result.1.new_ruling == ruling

  for id, case in @cases {
    invariant every earlier in @cases[..id] {
      every verdict in earlier.verdicts { verdict.new_ruling != ruling }
    }

    for verdict in case.verdicts {
      if verdict.new_ruling == ruling { return (id, verdict) }
    }
  }

  panic("every ruling is made in a case")
}
