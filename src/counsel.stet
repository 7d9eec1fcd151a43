// The clerk's counsel: which one ruling it would help to overturn. He tries each on a copy of the
// game.
import ./bench
import ./court { CaseId, RulingId }
import ./evidence { Reason }
import ./game { Choice, Game }
import ./page { Page, listed }
import ./record

data Figures { left_behind: Int, refusals: Int }

// What came of overturning one ruling. `reasons` has one for each case that would come to the
// player.
data Trial { ruling: RulingId, figures: Figures, rehearings: Int, reasons: List<(CaseId, Reason)> }

fn figures_of(game: Game) -> Figures {
  Figures { left_behind: game.flight().left_behind.size, refusals: game.refusals().size }
}

// Returns the choice with the fewest marks, then the least resentment, then the lowest number.
fn mildest_choice(game: Game, id: CaseId) -> Choice {
  ledger = game.ledger()
  game.choices(id).min_by(choice => {
    reactions = bench.reactions(game, ledger, id, choice)
    (reactions.count(reaction => reaction.is_marked), reactions.sum(reaction => reaction.weight))
  }) else panic("there's always a choice")
}

fn try_overturning(game: Game, ruling: RulingId) -> Trial {
  var moot = copy game, reasons = List<(CaseId, Reason)>()
  moot.open_moot()
  moot.overturn([ruling])
  while moot.case_at_bench() is some(id) {
    choice = mildest_choice(moot, id)
    reasons.push((id, choice.reason))
    moot.rule(choice)
  }

  rehearings = game.court.cases_lost_by([ruling]).size
  Trial { ruling, figures: figures_of(moot), rehearings, reasons }
}

spec fn helps(trial: Trial, today: Figures) -> Bool {
  trial.figures.left_behind < today.left_behind
    or (trial.figures.left_behind == today.left_behind and trial.figures.refusals < today.refusals)
}

spec fn is_better(one: Trial, other: Trial) -> Bool {
  if one.figures != other.figures { return helps(one, other.figures) }
  if one.rehearings != other.rehearings { return one.rehearings < other.rehearings }
  one.ruling < other.ruling
}

// Returns the best three of the trials that improve on today, best first.
fn shortlist(today: Figures, trials: [Trial]) -> List<Trial> {
  claim result.size == min(3, trials.count(trial => helps(trial, today)))
  claim every trial in result { trials.has(trial) and helps(trial, today) }
  claim every later in 0..result.size {
    every at in 0..later { not is_better(result[later], result[at]) }
  }

  // One that helps is left out only for three that are at least as good.
  claim every trial in trials {
    if helps(trial, today) and not result.has(trial) {
      result.size == 3 and every chosen in result { not is_better(trial, chosen) }
    }
  }

  helpful = trials.filter(trial => {
    (trial.figures.left_behind, trial.figures.refusals) < (today.left_behind, today.refusals)
  })

  ranked = helpful.sorted_by(trial => {
    (trial.figures.left_behind, trial.figures.refusals, trial.rehearings, trial.ruling)
  })

  ranked.first_items(3)
}

fn Figures.text(self) -> Text {
  "{@left_behind.with_noun("bird", "birds")} left behind, {@refusals.with_noun("refusal", "refusals")}"
}

fn show_trial(edit page: Page, game: Game, trial: Trial) {
  page.gap()
  page.say("Ruling {trial.ruling + 1}: {record.ruling_text(game, trial.ruling)}.")
  rehearings = trial.rehearings.with_noun("rehearing", "rehearings")
  page.item("  ", "If overturned: {trial.figures.text()}, {rehearings}.")
  if trial.reasons.is_empty() { return page.item("  ", "No case would come to you.") }

  reasons = trial.reasons.map(((id, reason)) => "{record.quoted([reason])} in case {id + 1}")
  page.item("  ", "The clerk chose {listed(reasons)}.")
}

pub fn show(edit page: Page, game: Game) {
  require not game.is_over and not game.has_rehearing_waiting()

  today = figures_of(game)
  best = shortlist(today, game.court.book.standing().map(ruling => try_overturning(game, ruling)))
  page.say("COUNSEL. If the flock flew today: {today.text()}.")
  if best.is_empty() { return page.say(none_found) }

  for trial in best { show_trial(edit page, game, trial) }
  page.gap()
  page.say("To try one for yourself, type: moot {best[0].ruling + 1}")
}

const none_found = """
  The clerk found none that helps by this method, which is to overturn one ruling at a time and take the mildest choice at each rehearing. There may still be a way.
  """
