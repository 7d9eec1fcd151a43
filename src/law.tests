import ./helpers { facts_of }

// Rules for the claimant.
fn Lawbook.lay_down(edit self, reason: Reason, against: [Reason]) {
  @add_ruling(facts_of([reason], against), :claimant, reason)
}

test "a reason is law for whichever bird it favors, and says nothing where it favors neither" {
  var book = Lawbook()
  expect book.decide(facts_of([:older], [:first])) is none

  book.lay_down(:older, [:first])
  expect book.decide(facts_of([:eggs, :first], [:older]))
    == Decision { winner: :respondent, reason: :older, grounds: [0] }
  expect book.decide(facts_of([:eggs], [:first])) is none
  expect book.decide(Facts {}) is none
}

test "laws that agree cite the earliest, and laws that disagree return until they're ranked" {
  var book = Lawbook()
  book.lay_down(:first, [])
  book.lay_down(:older, [])
  expect book.decide(facts_of([:older, :first], []))?.reason == :first

  clash = facts_of([:older], [:first])
  expect book.decide(clash) is none
  book.add_ruling(clash, :claimant, :older)
  expect book.decide(clash) == Decision { winner: :claimant, reason: :older, grounds: [1, 2] }
}

test "ranks don't chain, and a reason can't be given against a law that outranks it" {
  var book = Lawbook()
  book.lay_down(:eggs, [])
  book.lay_down(:first, [:eggs])
  book.lay_down(:older, [:first])
  expect book.decide(facts_of([:older], [:eggs])) is none

  facts = facts_of([:older, :eggs], [:first, :please])
  expect book.bar(facts, :claimant, :eggs) == 1 and book.bar(facts, :respondent, :first) == 2
  expect book.allows(facts, :respondent, :please) and not book.allows(facts, :claimant, :please)
}

// 'first' is put above 'older', then below it, and then above it again.
fn book_with_two_circles() -> Lawbook {
  var book = Lawbook()
  for reason in [Reason.limp, :older, :first, :eggs, :please, :guest] { book.lay_down(reason, []) }
  book.lay_down(:first, [:older])  // 6
  book.lay_down(:eggs, [:first])
  book.lay_down(:please, [:eggs])
  book.lay_down(:older, [:please])
  book.add_ruling(facts_of([:older, :eggs], [:first, :please]), :claimant, :older)  // 10

  book.lay_down(:guest, [:older])
  book.lay_down(:limp, [:guest])
  book.lay_down(:first, [:limp])
  book.add_ruling(facts_of([:first, :guest], [:older, :limp]), :claimant, :first)  // 14
  book
}

test "if two circles leave two rulings that rank the same pair, a verdict cites both" {
  var book = book_with_two_circles()
  clash = facts_of([:first], [:older])
  expect book.decide(clash)?.grounds == [2, 6, 14]
  book.overturn(10)
  expect book.decide(clash)?.grounds == [2, 6, 14]
  book.overturn(14)
  expect book.decide(clash)?.grounds == [2, 6]
}

test "a ranking that's reversed twice holds again, and an overturned one isn't reversed" {
  var book = book_with_two_circles()
  expect book.reversal(6, :older) is none and book.reversal(10, :first) == 14
  book.overturn(14)
  expect book.reversal(6, :older) == 10 and book.reversal(10, :first) is none
  expect book.reversal(14, :older) is none
}

// With so few reasons, generated cases often clash.
table Common | reason: Reason {
  older      | :older
  eggs       | :eggs
  first      | :first
  please     | :please
  limp       | :limp
}

data Sample { chosen: Common, allies: List<Common>, rivals: List<Common> }

test "a ruling decides its own facts, whichever bird brings the case" (samples: List<Sample>) {
  var book = Lawbook()
  for sample in samples {
    reason = sample.chosen.reason
    allies = sample.allies.map(ally => ally.reason) + [reason]
    rivals = sample.rivals.map(rival => rival.reason).filter(rival => not allies.has(rival))
    facts = facts_of(allies, rivals)
    if book.decide(facts) is not none or not book.allows(facts, :claimant, reason) { continue }

    book.add_ruling(facts, :claimant, reason)
    decision = book.decide(facts) else panic("the ruling didn't settle its case")
    expect decision.winner == :claimant and decision.reason == reason
    expect decision.grounds.has(book.rulings.size - 1)
    expect book.decide(facts_of(rivals, allies)) == Decision { ..decision, winner: :respondent }
  }
}
