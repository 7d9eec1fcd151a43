import ./evidence { Fact, Facts, Reason }

// If a reason is in both lists, it goes to the respondent.
pub fn facts_of(for_claimant: [Reason], for_respondent: [Reason]) -> Facts {
  var facts = Facts {}
  for reason in for_claimant {
    facts.by_reason[reason] = Fact { side: :claimant, margin: 1 }
  }

  for reason in for_respondent {
    facts.by_reason[reason] = Fact { side: :respondent, margin: 1 }
  }

  facts
}
