// The course of a game. Each move by the player lets the pond run on until it needs another, and
// leaves news of what happened.
part flight, moots

import random { Rng }
import ./awards
import ./calendar { Date }
import ./court { CaseId, Court, RulingId }
import ./evidence { Reason, Side }
import ./flock { Flock, GooseId }
import ./formation { Refusals }
import ./grudges { Ledger }
import ./inheritance
import ./law
import ./marriages { Register }
import ./quarrels { Thing }
import ./seasons { Happening }

pub type News =
  | flight(Flight)
  | season_began(Date, List<Happening>)
  | leader_retired(GooseId)
  | verdict(CaseId, Size)  // The second number says which of the case's verdicts.

pub type Game {
  pub readonly date: Date = Date {},
  pub readonly flock: Flock,
  pub readonly court: Court,
  pub readonly register: Register = Register(),
  pub readonly leader: GooseId? = none,  // The bird that the player has named to lead the V.
  pub readonly years_south: Int = 0,     // The score: how many times everyone has made it.
  pub readonly is_over: Bool = false,
  pub readonly is_moot: Bool = false,  // A moot holds rehearings, and the season waits for it.
  rng: Rng,
  agenda: List<Thing?> = [],  // The season's remaining quarrels, last first. Chance picks a none.
  news: List<News> = [],
}
  claim grudges.respects_creeds(@court, @flock)
  claim every case in @court.cases { case.quarrel.is_decent(@flock) }
  claim @flock.has_no_married_kin()
  claim @flock.has_mutual_marriages()
  claim @register.accounts_for(@flock)
  // The score counts every autumn that has passed. The game can end only with a flight.
  claim @years_south == if @date.season is :winter { @date.year } else { @date.year - 1 }
  claim if @is_over {
    @date.season is :autumn and every case in @court.cases { not case.is_waiting }
  }
  claim every method except [next_season] {
    @date == old @date and @years_south == old @years_south and @is_over == old @is_over
  }
  claim not (@is_moot and @is_over)
  claim every method except [open_moot, adopt] { @is_moot == old @is_moot }
  claim if @leader is some(named) { @flock.lives_here(named) }
  claim every method except [name_leader, begin_season, next_season] { @leader == old @leader }
  // A case is filed only when all the others have been heard.
  claim every id, case in @court.cases {
    id == @court.cases.size - 1 or not case.verdicts.is_empty()
  }
  // After any move, the case that's left for the player is one that the laws can't settle.
  claim every pub method except [take_news, open_moot, name_leader] { @bench_needs_player() }
  // A ruling falls only when the player overturns it.
  claim every method except [overturn] {
    (old @court).book.rulings.is_prefix_of(@court.book.rulings)
  }

pub data Choice { winner: Side, reason: Reason }

pub fn Game.new(seed: Int) -> Game {
  claim result.bench_needs_player() and not result.is_moot
  claim result.leader is none

  var rng = random.new(seed)
  flock = Flock(edit rng)
  var game = Game { flock, court: Court(), rng }
  game.begin_season()
  game.court.file(quarrels.opening(game.flock))
  game.run_court()
  game
}

pub fn Game.take_news(edit self) -> List<News> { replace(edit @news, []) }

// Returns none between seasons, and in a moot that has no more rehearings.
pub fn Game.case_at_bench(self) -> CaseId? {
  if @is_moot and not @has_rehearing_waiting() { none } else { @court.next_case() }
}

// A rehearing comes before any first hearing, so only the next case has to be looked at.
pub fn Game.has_rehearing_waiting(self) -> Bool {
  claim result == any case in @court.cases { case.is_waiting and not case.verdicts.is_empty() }

  @court.next_case() is some(id) and not @court.cases[id].verdicts.is_empty()
}

pub fn Game.ledger(self) -> Ledger { Ledger(@court, @flock) }

// No law settles the case at the bench, if there is one.
spec fn Game.bench_needs_player(self) -> Bool {
  if @case_at_bench() is some(id) {
    every reason: Reason {
      every side: Side {
        not law.settles(@court.book, @court.cases[id].quarrel.facts, reason, side)
      }
    }
  }
}

// The pond grows more litigious as the years pass.
fn quarrels_per_season(year: Int) -> Int { 4 + year / 2 }

fn agenda_for(year: Int, happenings: [Happening]) -> List<Thing?> {
  var agenda: List<Thing?> = List.filled(quarrels_per_season(year), none)
  for happening in happenings {
    for prize in happening.prizes() { agenda.push(prize) }
  }

  agenda
}

// The name stands unless its bird has retired. Then the post is vacant, and that's news.
spec fn keeps_leader_until_retired(was: Game, now: Game) -> Bool {
  if was.leader is some(named) and not now.flock.lives_here(named) {
    now.leader is none and any at in was.news.size..now.news.size {
      now.news[at] is :leader_retired(id) and id == named
    }
  } else {
    now.leader == was.leader
  }
}

fn Game.begin_season(edit self) {
  claim keeps_leader_until_retired(old self, self)
  claim (old @news).is_prefix_of(@news)
  claim @flock.parts_only_by_retirement(old @flock)
  claim marriages.is_entered(old @register, @register, old @flock, @flock, :retirement)
  claim @news.get((old @news).size) is some(:season_began(_, happenings))
    and inheritance.is_bequeathed(happenings, old @flock, @flock, old @court, @court)

  last_season = copy @flock
  happenings = seasons.begin(edit @flock, @date, edit @rng)
  inheritance.bequeath(happenings, last_season, edit @flock, edit @court)
  @register.enter(last_season, @flock, :retirement)
  prove every case in @court.cases { case.quarrel.is_decent(@flock) }
  @agenda = agenda_for(@date.year, happenings)
  @news.push(:season_began(@date, happenings))
  if @leader is some(named) and @flock.geese[named].is_retired {
    @leader = none
    @news.push(:leader_retired(named))
  }
}

// Runs until a case needs the player or the season has no more. A quarrel is drawn only when the
// one before it is settled, since a verdict changes the facts of the next. A moot draws none.
fn Game.run_court(edit self) {
  proved require not @is_over

  claim (old @news).is_prefix_of(@news)
  claim @bench_needs_player()
  claim @court.book == old @court.book
  claim court.works_through_queue(old @court, @court, [])
  claim if @is_moot { holds_only_rehearings(old self, self) }
  claim (old self).has_rehearing_waiting() or holds_only_first_hearings(old self, self)

  // Every verdict that the geese reach is carried out.
  claim after Court.apply_law(_, heard, _) returned true { Game.enforce(id: heard) called }

  loop {
    invariant court.works_through_queue(old @court, @court, [])
    invariant if @is_moot { holds_only_rehearings(old self, self) }
    invariant (old self).has_rehearing_waiting()
      or (holds_only_first_hearings(old self, self) and not @has_rehearing_waiting())

    if @case_at_bench() is some(id) {
      if not @court.apply_law(id, @date) { return }
      @enforce(id)
    } else if @is_moot {
      return
    } else if @agenda.pop() is some(planned) {
      @court.file(match planned {
        some(thing) => quarrels.draw_over(thing, @flock, @date, edit @rng)
        none => quarrels.draw(@flock, @date, edit @rng)
      })

      prove every case in @court.cases { case.quarrel.is_decent(@flock) }
    } else {
      return
    }
  }
}

// Carries out the verdict that a case has just been given.
fn Game.enforce(edit self, id: CaseId) {
  proved require id < @court.cases.size and @court.cases[id].latest_grudges().is_empty()

  claim court.changes_only_grudges(old @court, @court, id)
  claim grudges.is_duly_resented(@court.cases[id], old @flock)
  claim awards.is_awarded(@court.cases[id], old @flock, @flock)
  claim awards.passes_the_turn(@court.cases[id], old @flock, @flock)
  claim marriages.is_entered(
    old @register,
    @register,
    old @flock,
    @flock,
    :verdict(id, @court.cases[id].verdicts.size - 1),
  )
  claim @news.size == (old @news).size + 1
    and @news.last() is some(:verdict(announced, hearing))
    and announced == id
    and hearing == @court.cases[id].verdicts.size - 1

  grudges.enter_provoked(edit @court, id, @flock)
  case = @court.cases[id]
  awards.pass_the_turn(edit @flock, case)
  awards.feed_winner(edit @flock, case)
  awards.marry_winner(edit @flock, edit @register, id, case)
  @news.push(:verdict(id, case.verdicts.size - 1))
}

// Returns every way in which the player may decide a waiting case, the claimant's first.
pub fn Game.choices(self, id: CaseId) -> List<Choice> {
  require id < @court.cases.size

  claim every choice: Choice {
    result.has(choice)
      == (@court.cases[id].quarrel.facts.favors(choice.reason, choice.winner)
        and not law.is_barred(
          @court.book,
          @court.cases[id].quarrel.facts,
          choice.winner,
          choice.reason,
        ))
  }

  facts = @court.cases[id].quarrel.facts
  pleas =
    Side.all.flat_map(winner => facts.reasons_for(winner).map(reason => Choice { winner, reason }))
  prove every choice: Choice {
    if facts.favors(choice.reason, choice.winner) { pleas.has(choice) }
  }

  pleas.filter(choice => @court.book.allows(facts, choice.winner, choice.reason))
}

pub fn Game.rule(edit self, choice: Choice) {
  claim court.works_through_queue(old @court, @court, [])
  claim if @is_moot { holds_only_rehearings(old self, self) }
  claim @court.book.rulings.size == (old @court).book.rulings.size + 1
  claim (old self).case_at_bench() is some(id)
    and @court.cases[id].verdicts.last() is some(verdict)
    and verdict.decision.winner == choice.winner
    and verdict.decision.reason == choice.reason
    and verdict.new_ruling == (old @court).book.rulings.size
    and grudges.is_duly_resented(@court.cases[id], old @flock)

  id = @case_at_bench() else panic("a ruling needs a case")

  // allow(slow-guard): it reads the lawbook once for each ruling that a person types.
  @court.rule(id, choice.winner, choice.reason, @date)
  @enforce(id)

  // Without this step, the claim about the new ruling needs the prover's longer search.
  prove @court.book.rulings.size == (old @court).book.rulings.size + 1
  @run_court()
}

// The rulings all fall before any case is reheard, so that none is reheard under another of them.
pub fn Game.overturn(edit self, rulings: [RulingId]) {
  require not @is_over

  claim law.has_struck_out(old @court.book, @court.book, rulings)
  claim court.works_through_queue(old @court, @court, rulings)
  claim if @is_moot { holds_only_rehearings(old self, self) }

  for at, ruling in rulings {
    invariant every id, case in (old @court).cases {
      court.is_reopened_fairly(case, @court.cases[id], rulings[..at])
    }

    @court.overturn(ruling)
  }

  @run_court()
}

// Autumn ends with the flight south, and the game ends there unless everyone goes.
pub fn Game.next_season(edit self) {
  require @case_at_bench() is none and not @is_over and not @is_moot

  spec is_autumn = (old @date).season is :autumn
  claim @is_over == (is_autumn and not (old self).can_all_fly())
  claim @years_south == old @years_south + if is_autumn and not @is_over { 1 } else { 0 }
  claim @date == if @is_over { old @date } else { (old @date).next() }
  claim keeps_leader_until_retired(old self, self)

  // The V that's announced is one that could fly. Each bird of the pond is either in it or named as
  // left behind, which happens only at the end.
  claim if is_autumn {
    @news.get((old @news).size) is some(:flight(flight))
      and flight == (old self).flight()
      and (old self).can_fly(flight.v)
      and flight.left_behind.is_empty() != @is_over
      and every id: GooseId {
        flight.left_behind.has(id) == ((old @flock).lives_here(id) and not flight.v.has(id))
      }
  }

  if @date.season is :autumn {
    flight = @flight()
    @is_over = not flight.left_behind.is_empty()
    @news.push(:flight(flight))
    if @is_over { return }
    @years_south += 1
  }

  @date = @date.next()
  @begin_season()
  @run_court()
}
