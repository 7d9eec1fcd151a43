import ./calendar { Date }
import ./court { Court }
import ./evidence { Fact, Facts, Reason }
import ./game { Game }
import ./page { Page }
import ./quarrels { Quarrel }

// If a reason is in both lists, it goes to the respondent.
pub fn facts_of(for_claimant: [Reason], for_respondent: [Reason]) -> Facts {
  var facts = Facts {}
  for reason in for_claimant {
    facts.by_reason[reason] = Fact { side: :claimant, margin: 1 }
  }

  for reason in for_respondent {
    facts.by_reason[reason] = Fact { side: :respondent, margin: 1 }
  }

  facts
}

// Maud claims the sunny rock from Pickle.
pub fn quarrel_of(for_claimant: [Reason], for_respondent: [Reason]) -> Quarrel {
  facts = facts_of(for_claimant, for_respondent)
  Quarrel { claimant: 0, respondent: 1, subject: :thing(:rock), facts, date: Date {} }
}

// Takes the first choice at every case, until the season ends.
pub fn rule_through_season(edit game: Game) {
  while game.case_at_bench() is some(id) { game.rule(game.choices(id)[0]) }
}

// Four laws each outrank the one before, and the last case has all four in it.
pub fn court_in_a_circle() -> Court {
  circle: List<Reason> = [:older, :first, :eggs, :please]
  var court = Court()
  for at in 0..8 {
    reason = circle[at % 4]
    rivals: List<Reason> = if at < 4 { [] } else { [circle[(at - 1) % 4]] }
    court.file(quarrel_of([reason], rivals))
    court.rule(at, :claimant, reason, Date {})
  }

  court.file(quarrel_of([:older, :eggs], [:first, :please]))
  court
}

// Joins a page's lines, so that a test doesn't depend on where they wrap.
pub fn prose(page: Page) -> Text {
  page.lines.flat_map(line => line.words().map(word => "{word}")).join(" ")
}
