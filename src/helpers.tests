import ./calendar { Date }
import ./evidence { Fact, Facts, Reason }
import ./quarrels { Quarrel }

// If a reason is in both lists, it goes to the respondent.
pub fn facts_of(for_claimant: [Reason], for_respondent: [Reason]) -> Facts {
  var facts = Facts {}
  for reason in for_claimant {
    facts.by_reason[reason] = Fact { side: :claimant, margin: 1 }
  }

  for reason in for_respondent {
    facts.by_reason[reason] = Fact { side: :respondent, margin: 1 }
  }

  facts
}

// Maud claims the sunny rock from Pickle.
pub fn quarrel_of(for_claimant: [Reason], for_respondent: [Reason]) -> Quarrel {
  facts = facts_of(for_claimant, for_respondent)
  Quarrel { claimant: 0, respondent: 1, subject: :thing(:rock), facts, date: Date {} }
}
