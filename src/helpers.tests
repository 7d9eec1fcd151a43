import random { Rng }
import ./calendar { Date }
import ./court { CaseId, Court, RulingId }
import ./evidence { Fact, Facts, Reason }
import ./game { Choice, Game }
import ./page { Page }
import ./quarrels { Quarrel }

// If a reason is in both lists, it goes to the respondent.
pub fn facts_of(for_claimant: [Reason], for_respondent: [Reason]) -> Facts {
  var facts = Facts {}
  for reason in for_claimant {
    facts.by_reason[reason] = Fact { side: :claimant, margin: 1 }
  }

  for reason in for_respondent {
    facts.by_reason[reason] = Fact { side: :respondent, margin: 1 }
  }

  facts
}

// Maud claims the sunny rock from Pickle.
pub fn quarrel_of(for_claimant: [Reason], for_respondent: [Reason]) -> Quarrel {
  facts = facts_of(for_claimant, for_respondent)
  Quarrel { claimant: 0, respondent: 1, subject: :thing(:rock), facts, date: Date {} }
}

// Takes the first choice at every case, until the season ends.
pub fn rule_through_season(edit game: Game) {
  while game.case_at_bench() is some(id) { game.rule(game.choices(id)[0]) }
}

// Returns any one of the choices in the case at the bench.
pub fn choice_by_whim(game: Game, edit whim: Rng) -> Choice {
  id = game.case_at_bench() else panic("there's no case")
  whim.choice(game.choices(id)) else panic("there's always a choice")
}

// Rules by whim until the season ends, and then sometimes overturns a ruling and does so again.
pub fn judge_by_whim(edit game: Game, edit whim: Rng) {
  loop {
    while game.case_at_bench() is not none { game.rule(choice_by_whim(game, edit whim)) }
    if whim.below(6) > 0 { return }
    game.overturn(whim.sample(game.court.book.standing(), 1))
  }
}

// Plays for two years, or until the game is lost, with at least one round of rehearings.
pub fn eventful_game(seed: Int) -> Game {
  var game = Game(seed), whim = random.new(seed)
  judge_by_whim(edit game, edit whim)
  for season in 0..8 {
    game.next_season()
    if game.is_over { break }
    if season == 0 { game.overturn(game.court.book.standing().first_items(1)) }
    judge_by_whim(edit game, edit whim)
  }

  game
}

// Words a list of cases or rulings as the player should see it, without the game's own helpers.
pub fn spelled(noun: Str, ids: [Size]) -> Text {
  var numbers = ids.sorted().map(id => "{id + 1}")
  numbers.dedup()
  last = numbers.pop() else panic("there's nothing to list")
  if numbers.is_empty() { "{noun} {last}" } else { "{noun}s {numbers.join(", ")} and {last}" }
}

// Four laws each outrank the one before, and the last case has all four in it.
pub fn court_in_a_circle() -> Court {
  circle: List<Reason> = [:older, :first, :eggs, :please]
  var court = Court()
  for at in 0..8 {
    reason = circle[at % 4]
    rivals: List<Reason> = if at < 4 { [] } else { [circle[(at - 1) % 4]] }
    court.file(quarrel_of([reason], rivals))
    court.rule(at, :claimant, reason, Date {})
  }

  court.file(quarrel_of([:older, :eggs], [:first, :please]))
  court
}

// Joins a page's lines, so that a test doesn't depend on where they wrap.
pub fn prose(page: Page) -> Text {
  page.lines.flat_map(line => line.words().map(word => "{word}")).join(" ")
}

// Returns the page that `show` writes.
pub fn page_of(show: fn(edit Page)) -> Page {
  var page = Page {}
  show(edit page)
  page
}

// The same, as prose.
pub fn said(show: fn(edit Page)) -> Text { prose(page_of(show)) }

pub fn latest_grounds(game: Game, id: CaseId) -> List<RulingId> {
  verdicts = game.court.cases[id].verdicts
  verdicts[verdicts.size - 1].decision.grounds
}
