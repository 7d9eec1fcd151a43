// The course of a game. Each move by the player lets the pond run on until it needs another, and
// leaves news of what happened.
import random { Rng }
import ./calendar { Date }
import ./court { CaseId, Court }
import ./evidence { Reason, Side }
import ./flock { Flock }
import ./grudges { Ledger }
import ./quarrels

pub type News =
  | season_began(Date)
  | verdict(CaseId, Size)  // The second number says which of the case's verdicts.

pub type Game {
  pub readonly date: Date = Date {},
  pub readonly flock: Flock,
  pub readonly court: Court,
  rng: Rng,
  quarrels_left: Int = 0,
  news: List<News> = [],
}

pub data Choice { winner: Side, reason: Reason }

pub fn Game.new(seed: Int) -> Game {
  var rng = random.new(seed)
  flock = Flock(edit rng)
  var game = Game { flock, court: Court(), rng }
  game.begin_season()
  game
}

pub fn Game.take_news(edit self) -> List<News> { replace(edit @news, []) }

// Returns none between seasons.
pub fn Game.case_at_bench(self) -> CaseId? { @court.next_case() }

pub fn Game.ledger(self) -> Ledger { Ledger(@court, @flock, @date.year) }

// The pond grows more litigious every year, so that no flock lasts forever.
fn quarrels_per_season(year: Int) -> Int { 3 + year / 2 }

fn Game.begin_season(edit self) {
  @news.push(:season_began(@date))
  @quarrels_left = quarrels_per_season(@date.year)
  @run_court()
}

// Runs until a case needs the player or the season has no more. A quarrel is drawn only when the
// one before it is settled, since a verdict changes the facts of the next.
fn Game.run_court(edit self) {
  loop {
    if @court.next_case() is some(id) {
      if not @court.apply_law(id, @date) { return }
      @enforce(id)
    } else if @quarrels_left > 0 {
      @quarrels_left -= 1
      @court.file(quarrels.draw(@flock, @date, edit @rng))
    } else {
      return
    }
  }
}

// Carries out the verdict that a case has just been given.
fn Game.enforce(edit self, id: CaseId) {
  case = @court.cases[id]
  latest = case.verdicts.size - 1
  winner = case.winner(case.verdicts[latest])
  loser = case.loser(case.verdicts[latest])
  decision = case.verdicts[latest].decision
  for grudge in grudges.provoked(@flock, case, decision.winner, decision.reason) {
    @court.enter_grudge(id, grudge)
  }

  @flock.geese[winner].lost_last_time = false
  @flock.geese[loser].lost_last_time = true
  match case.quarrel.subject {
    :thing(thing) => @flock.geese[winner].grams += thing.grams
    :spouse(prize) => @flock.marry(winner, prize)
  }

  @news.push(:verdict(id, latest))
}

// Returns every way in which the player may decide a waiting case, the claimant's first.
pub fn Game.choices(self, id: CaseId) -> List<Choice> {
  facts = @court.cases[id].quarrel.facts
  Side.all
    .flat_map(winner => facts.reasons_for(winner).map(reason => Choice { winner, reason }))
    .filter(choice => @court.book.allows(facts, choice.winner, choice.reason))
}

pub fn Game.rule(edit self, choice: Choice) {
  id = @case_at_bench() else panic("a ruling needs a case")
  @court.rule(id, choice.winner, choice.reason, @date)
  @enforce(id)
  @run_court()
}

pub fn Game.next_season(edit self) {
  require @case_at_bench() is none

  @date = @date.next()
  @begin_season()
}
