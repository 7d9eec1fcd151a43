// What a case's latest verdict does to the birds themselves: whose turn it is, who eats, and who
// marries whom.
import ./court { Case, CaseId }
import ./flock { Flock, Goose }
import ./marriages { Register }

// From now on the loser lost last time, and the winner didn't. Apart from that and the award, a
// verdict changes nothing about any bird.
pub spec fn passes_the_turn(case: Case, was: Flock, now: Flock) -> Bool {
  verdict = case.verdicts.last() else return false
  now.geese.size == was.geese.size and every id, goose in was.geese {
    Goose { ounces, mate, .. } = now.geese[id]
    lost_last_time =
      id == case.loser(verdict) or (goose.lost_last_time and id != case.winner(verdict))
    now.geese[id] == Goose { ..goose, ounces, mate, lost_last_time }
  }
}

pub fn pass_the_turn(edit flock: Flock, case: Case) {
  verdict = case.verdicts[case.verdicts.size - 1]
  flock.geese[case.winner(verdict)].lost_last_time = false
  flock.geese[case.loser(verdict)].lost_last_time = true
}

// Food is eaten once, by whoever wins the first hearing. A husband or a wife goes to a new winner,
// unless one of the two has retired, and that leaves their former mates single. Nothing else
// changes a bird's weight or its marriage at a hearing.
pub spec fn is_awarded(case: Case, was: Flock, now: Flock) -> Bool {
  verdict = case.verdicts.last() else return false
  winner = case.winner(verdict)
  is_first = case.verdicts.size == 1
  is_new_winner = is_first or case.winner(case.verdicts[case.verdicts.size - 2]) != winner
  eaten = if case.quarrel.subject is :thing(thing) and is_first { thing.ounces } else { 0 }
  now.geese.size == was.geese.size
    and (every id, goose in was.geese {
      now.geese[id].ounces == goose.ounces + if id == winner { eaten } else { 0 }
    })
    and if case.quarrel.subject is :spouse(prize)
        and is_new_winner
        and was.lives_here(winner)
        and was.lives_here(prize) {
          now.geese[winner].mate == prize
            and now.geese[prize].mate == winner
            and every id, goose in was.geese {
              if id != winner and id != prize {
                is_left = goose.mate == winner or goose.mate == prize
                now.geese[id].mate == if is_left { none } else { goose.mate }
              }
            }
        } else {
          every id, goose in was.geese { now.geese[id].mate == goose.mate }
        }
}

// By the time of a rehearing, the thing has been eaten.
pub fn feed_winner(edit flock: Flock, case: Case) {
  if case.quarrel.subject is :thing(thing) and case.verdicts.size == 1 {
    flock.geese[case.winner(case.verdicts[0])].ounces += thing.ounces
  }
}

pub fn marry_winner(edit flock: Flock, edit register: Register, id: CaseId, case: Case) {
  :spouse(prize) = case.quarrel.subject else return
  latest = case.verdicts.size - 1
  winner = case.winner(case.verdicts[latest])
  is_repeat = latest > 0 and case.winner(case.verdicts[latest - 1]) == winner
  is_too_late = flock.geese[winner].is_retired or flock.geese[prize].is_retired
  if is_repeat or is_too_late { return }

  before = copy flock
  flock.marry(winner, prize)
  register.enter(before, flock, :verdict(id, latest))
}
