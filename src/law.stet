// The player's rulings, and how the geese apply them. Nothing here can see chance or the flock.
import ./evidence { Facts, Reason, Side }

// A ruling makes its reason law, and puts it above the laws that were on the losing side.
pub data Ruling { reason: Reason, outranks: List<Reason>, is_standing: Bool = true }

// A ruling is known by its index, so an overturned one stays in the book.
pub type Lawbook { pub readonly rulings: List<Ruling> = [] }
  // No two laws each outrank the other.
  claim every a in @rulings {
    every b in @rulings {
      not (a.is_standing
        and b.is_standing
        and a.outranks.has(b.reason)
        and b.outranks.has(a.reason))
    }
  }

// `grounds` has the ruling that made the reason law, and then those that put it above each law on
// the losing side.
pub data Decision { winner: Side, reason: Reason, grounds: List<Size> }

pub fn Lawbook.new() -> Lawbook { Lawbook {} }

// The next three define the law for the claims. The code doesn't call them.
pub spec fn is_law(book: Lawbook, reason: Reason) -> Bool {
  any ruling in book.rulings { ruling.is_standing and ruling.reason == reason }
}

pub spec fn is_above(book: Lawbook, high: Reason, low: Reason) -> Bool {
  any ruling in book.rulings {
    ruling.is_standing and ruling.reason == high and ruling.outranks.has(low)
  }
}

// A law settles a case if it favors one bird and outranks every law that favors the other.
pub spec fn settles(book: Lawbook, facts: Facts, reason: Reason, side: Side) -> Bool {
  is_law(book, reason) and facts.favors(reason, side) and every rival: Reason {
    if is_law(book, rival) and facts.favors(rival, side.other()) { is_above(book, reason, rival) }
  }
}

// Returns the earliest standing ruling that gives this reason.
pub fn Lawbook.source(self, reason: Reason) -> Size? {
  claim (result is not none) == is_law(self, reason)

  @rulings.find_where(ruling => ruling.is_standing and ruling.reason == reason)
}

// Returns the standing ruling that put `high` above `low`.
pub fn Lawbook.ranking(self, high: Reason, low: Reason) -> Size? {
  claim (result is not none) == is_above(self, high, low)

  @rulings.find_where(ruling => {
    ruling.is_standing and ruling.reason == high and ruling.outranks.has(low)
  })
}

pub fn Lawbook.laws_for(self, facts: Facts, side: Side) -> List<Reason> {
  claim every reason: Reason {
    result.has(reason) == (is_law(self, reason) and facts.favors(reason, side))
  }

  facts.reasons_for(side).filter(reason => @source(reason) is not none)
}

// The rulings are all standing, and all give this reason. There's at least one.
pub spec fn rests_on(book: Lawbook, reason: Reason, grounds: [Size]) -> Bool {
  grounds.size > 0 and every at in grounds {
    at < book.rulings.size and book.rulings[at].is_standing and book.rulings[at].reason == reason
  }
}

fn Lawbook.decide_by(self, facts: Facts, reason: Reason) -> Decision? {
  claim match result {
    some(decision) => decision.reason == reason
      and settles(self, facts, reason, decision.winner)
      and rests_on(self, reason, decision.grounds)
    none => every side: Side { not settles(self, facts, reason, side) }
  }

  winner = (try facts.by_reason.get(reason)).side
  var grounds: List<Size> = [try @source(reason)]
  rivals = @laws_for(facts, winner.other())
  for at, rival in rivals {
    invariant rests_on(self, reason, grounds)
    invariant every beaten in rivals[..at] { is_above(self, reason, beaten) }

    grounds.push_unique(try @ranking(reason, rival))
  }

  Decision { winner, reason, grounds }
}

// Returns none if the case has to go to the player. If several laws would settle it, they agree on
// the winner, and the one with the earliest standing ruling is cited.
pub fn Lawbook.decide(self, facts: Facts) -> Decision? uses nothing {
  claim match result {
    some(decision) => settles(self, facts, decision.reason, decision.winner)
      and rests_on(self, decision.reason, decision.grounds)
    none => every reason: Reason {
      every side: Side { not settles(self, facts, reason, side) }
    }
  }

  for ruling in @rulings {
    if ruling.is_standing and @decide_by(facts, ruling.reason) is some(decision) { return decision }
  }

  none
}

// The order in which the geese read the laws can't change who wins.
pub proof fn laws_never_settle_a_case_both_ways(book: Lawbook, facts: Facts, a: Reason, b: Reason) {
  claim not (settles(book, facts, a, :claimant) and settles(book, facts, b, :respondent))
}

// Returns a ruling that put one of the other side's laws above this reason. The player would have
// to overturn that before giving the reason here.
pub fn Lawbook.bar(self, facts: Facts, winner: Side, reason: Reason) -> Size? {
  @rulings.find_where(ruling => {
    ruling.is_standing
      and facts.favors(ruling.reason, winner.other())
      and ruling.outranks.has(reason)
  })
}

pub fn Lawbook.allows(self, facts: Facts, winner: Side, reason: Reason) -> Bool {
  facts.favors(reason, winner) and @bar(facts, winner, reason) is none
}

pub fn Lawbook.add_ruling(edit self, facts: Facts, winner: Side, reason: Reason) {
  require @allows(facts, winner, reason)

  claim settles(self, facts, reason, winner)
  claim @rulings.size == (old @rulings).size + 1 and @rulings[..@rulings.size - 1] == old @rulings

  outranks = @laws_for(facts, winner.other()).filter(rival => @ranking(reason, rival) is none)
  @rulings.push(Ruling { reason, outranks })
}
