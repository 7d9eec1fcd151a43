// The player's rulings, and how the geese apply them. Nothing here can see chance or the flock.
import ./evidence { Facts, Reason, Side }

// A ruling makes its reason law, and puts it above the laws that were on the losing side.
pub data Ruling { reason: Reason, outranks: List<Reason>, is_standing: Bool = true }

// A ruling is known by its index, so an overturned one stays in the book.
pub type Lawbook { pub readonly rulings: List<Ruling> = [] }

// `grounds` has the ruling that made the reason law, and then every standing one that put it above
// a law on the losing side, oldest first.
pub data Decision { winner: Side, reason: Reason, grounds: List<Size> }

pub fn Lawbook.new() -> Lawbook { Lawbook {} }

// The spec functions here define the law for the claims. The code doesn't call them.
pub spec fn is_law(book: Lawbook, reason: Reason) -> Bool {
  any ruling in book.rulings { ruling.is_standing and ruling.reason == reason }
}

spec fn ranks(ruling: Ruling, high: Reason, low: Reason) -> Bool {
  ruling.is_standing and ruling.reason == high and ruling.outranks.has(low)
}

// Two rulings can rank a pair both ways only if the later one broke a circle, and then it prevails.
pub spec fn is_above(book: Lawbook, high: Reason, low: Reason) -> Bool {
  any at in 0..book.rulings.size {
    ranks(book.rulings[at], high, low)
      and every later in at + 1..book.rulings.size { not ranks(book.rulings[later], low, high) }
  }
}

// A law settles a case if it favors one bird and outranks every law that favors the other.
pub spec fn settles(book: Lawbook, facts: Facts, reason: Reason, side: Side) -> Bool {
  is_law(book, reason) and facts.favors(reason, side) and every rival: Reason {
    if is_law(book, rival) and facts.favors(rival, side.other()) { is_above(book, reason, rival) }
  }
}

// The ruling is the earliest standing one that gives this reason.
spec fn is_source(book: Lawbook, reason: Reason, id: Int) -> Bool {
  0 <= id < book.rulings.size and every at in 0..id + 1 {
    (book.rulings[at].is_standing and book.rulings[at].reason == reason) == (at == id)
  }
}

// The ruling is standing, and put the reason above a law that favors the loser.
spec fn beats_loser(book: Lawbook, facts: Facts, reason: Reason, winner: Side, id: Int) -> Bool {
  0 <= id < book.rulings.size and any rival: Reason {
    is_law(book, rival)
      and facts.favors(rival, winner.other())
      and ranks(book.rulings[id], reason, rival)
  }
}

// The grounds begin with the reason's source. They go on to each ruling that put it above one of
// the loser's laws, in order and once each, and they hold no other.
spec fn cites_fully(book: Lawbook, facts: Facts, decision: Decision) -> Bool {
  Decision { winner, reason, grounds } = decision
  grounds.size > 0
    and is_source(book, reason, grounds[0])
    and (every at in 1..grounds.size {
      grounds[at - 1] < grounds[at] and beats_loser(book, facts, reason, winner, grounds[at])
    })
    and every id: Size {
      if beats_loser(book, facts, reason, winner, id) { grounds.has(id) }
    }
}

// This is the one decision that the laws give on these facts. Its reason settles the case, it's
// fully cited, and no earlier standing ruling gives a reason that would settle the case too.
pub spec fn is_judgment(book: Lawbook, facts: Facts, decision: Decision) -> Bool {
  settles(book, facts, decision.reason, decision.winner)
    and cites_fully(book, facts, decision)
    and every ruling in book.rulings[..decision.grounds[0]] {
      every side: Side {
        not (ruling.is_standing and settles(book, facts, ruling.reason, side))
      }
    }
}

// Returns the earliest standing ruling that gives this reason.
pub fn Lawbook.source(self, reason: Reason) -> Size? {
  claim (result is not none) == is_law(self, reason)
  claim if result is some(id) { is_source(self, reason, id) }

  @rulings.find_where(ruling => ruling.is_standing and ruling.reason == reason)
}

fn Ruling.puts(self, high: Reason, low: Reason) -> Bool {
  @is_standing and @reason == high and @outranks.has(low)
}

// Returns the ruling by which `high` is above `low`, if it is.
pub fn Lawbook.ranking(self, high: Reason, low: Reason) -> Size? {
  claim (result is not none) == is_above(self, high, low)

  at = try @rulings.find_last_where(ruling => ruling.puts(high, low) or ruling.puts(low, high))
  if @rulings[at].puts(high, low) { at } else { none }
}

// If a standing ruling put its reason above `low` and that no longer holds, returns the ruling that
// prevails over it.
pub fn Lawbook.reversal(self, id: Size, low: Reason) -> Size? {
  require id < @rulings.size

  spec high = @rulings[id].reason
  claim (result is not none) == (ranks(@rulings[id], high, low) and not is_above(self, high, low))
  claim if result is some(latest) {
    id < latest < @rulings.size
      and ranks(@rulings[latest], low, high)
      and every later in latest + 1..@rulings.size {
        not ranks(@rulings[later], low, high) and not ranks(@rulings[later], high, low)
      }
  }

  ruling = @rulings[id]
  if not ruling.puts(ruling.reason, low) or @ranking(ruling.reason, low) is not none { return none }
  @ranking(low, ruling.reason)
}

pub fn Lawbook.laws_for(self, facts: Facts, side: Side) -> List<Reason> {
  claim every reason: Reason {
    result.has(reason) == (is_law(self, reason) and facts.favors(reason, side))
  }

  facts.reasons_for(side).filter(reason => @source(reason) is not none)
}

// The rulings are all standing, and all give this reason. There's at least one.
pub spec fn rests_on(book: Lawbook, reason: Reason, grounds: [Size]) -> Bool {
  grounds.size > 0 and every at in grounds {
    at < book.rulings.size and book.rulings[at].is_standing and book.rulings[at].reason == reason
  }
}

fn Lawbook.decide_by(self, facts: Facts, reason: Reason) -> Decision? {
  claim match result {
    some(decision) => decision.reason == reason
      and settles(self, facts, reason, decision.winner)
      and rests_on(self, reason, decision.grounds)
      and cites_fully(self, facts, decision)
    none => every side: Side { not settles(self, facts, reason, side) }
  }

  winner = (try facts.by_reason.get(reason)).side
  source = try @source(reason)
  rivals = @laws_for(facts, winner.other())
  if rivals.any(rival => @ranking(reason, rival) is none) { return none }

  var grounds: List<Size> = [source]
  for at in source + 1..@rulings.size {
    invariant grounds.size > 0 and grounds[0] == source and grounds[grounds.size - 1] < at
    invariant every i in 1..grounds.size {
      grounds[i - 1] < grounds[i] and beats_loser(self, facts, reason, winner, grounds[i])
    }

    invariant every id in 0..at {
      if beats_loser(self, facts, reason, winner, id) { grounds.has(id) }
    }

    if rivals.any(rival => @rulings[at].puts(reason, rival)) { grounds.push(at) }
  }

  Decision { winner, reason, grounds }
}

// Returns none if the case has to go to the player. If several laws would settle it, they agree on
// the winner, and the one with the earliest standing ruling is cited.
pub fn Lawbook.decide(self, facts: Facts) -> Decision? uses nothing {
  claim match result {
    some(decision) =>
      is_judgment(self, facts, decision) and rests_on(self, decision.reason, decision.grounds)
    none => every reason: Reason {
      every side: Side { not settles(self, facts, reason, side) }
    }
  }

  for ruling in @rulings {
    if ruling.is_standing and @decide_by(facts, ruling.reason) is some(decision) { return decision }
  }

  none
}

// Only which way each fact points can matter. Its margin can't, and nor can who brought the case.
// Like cases have the same winner and the same reason, and cite the same rulings.
pub proof fn like_cases_have_like_verdicts(
  book: Lawbook,
  one: Facts,
  mirrored: Facts,
  twin: Facts,
) {
  require every reason: Reason {
    every side: Side {
      twin.favors(reason, side) == one.favors(reason, side)
        and mirrored.favors(reason, side.other()) == one.favors(reason, side)
    }
  }

  claim book.decide(twin) == book.decide(one)
  claim book.decide(mirrored)
    == book.decide(one).map(decision => Decision { ..decision, winner: decision.winner.other() })

  prove every reason: Reason {
    every side: Side {
      settles(book, twin, reason, side) == settles(book, one, reason, side)
        and settles(book, mirrored, reason, side.other()) == settles(book, one, reason, side)
    }
  }

  if book.decide(one) is some(decision) {
    if book.decide(twin) is some(other) {
      prove is_judgment(book, one, other)
      there_is_one_judgment(book, one, decision, other)
    }

    if book.decide(mirrored) is some(other) {
      turned = Decision { ..other, winner: other.winner.other() }
      prove is_judgment(book, one, turned)
      there_is_one_judgment(book, one, decision, turned)
    }
  }
}

// So a claim that a decision is the judgment leaves nothing about it open.
pub proof fn there_is_one_judgment(book: Lawbook, facts: Facts, a: Decision, b: Decision) {
  require is_judgment(book, facts, a), is_judgment(book, facts, b)

  claim a == b

  prove a.grounds[0] == b.grounds[0]
  prove a.reason == b.reason and a.winner == b.winner

  same_members_sorted(a.grounds, b.grounds, (x, y) => x < y)
}

// The order in which the geese read the laws can't change who wins.
pub proof fn laws_never_settle_a_case_both_ways(book: Lawbook, facts: Facts, a: Reason, b: Reason) {
  claim not (settles(book, facts, a, :claimant) and settles(book, facts, b, :respondent))
}

spec fn is_outranked(book: Lawbook, facts: Facts, winner: Side, reason: Reason) -> Bool {
  any rival: Reason {
    facts.favors(rival, winner.other()) and is_above(book, rival, reason)
  }
}

// A law on the other side is above this reason, and some other reason in the case is free of that.
pub spec fn is_barred(book: Lawbook, facts: Facts, winner: Side, reason: Reason) -> Bool {
  is_outranked(book, facts, winner, reason) and any other: Reason {
    any side: Side {
      facts.favors(other, side) and not is_outranked(book, facts, side, other)
    }
  }
}

fn Lawbook.objection(self, facts: Facts, winner: Side, reason: Reason) -> Size? {
  claim (result is not none) == is_outranked(self, facts, winner, reason)

  for rival in facts.reasons_for(winner.other()) {
    if @ranking(rival, reason) is some(ruling) { return ruling }
  }

  none
}

// The rulings go round in a circle if every reason in the case is below one on the other side.
pub fn Lawbook.is_circle(self, facts: Facts) -> Bool {
  Reason.all.all(reason => {
    facts.by_reason.get(reason) is not some(fact)
      or @objection(facts, fact.side, reason) is not none
  })
}

// Returns a ruling that put one of the other side's laws above this reason. The player would have
// to overturn that before giving the reason here. A circle bars nothing, or the case could never
// end.
pub fn Lawbook.bar(self, facts: Facts, winner: Side, reason: Reason) -> Size? {
  claim (result is not none) == is_barred(self, facts, winner, reason)
  claim if result is some(id) {
    id < @rulings.size
      and facts.favors(@rulings[id].reason, winner.other())
      and ranks(@rulings[id], @rulings[id].reason, reason)
  }

  if @is_circle(facts) { none } else { @objection(facts, winner, reason) }
}

pub fn Lawbook.allows(self, facts: Facts, winner: Side, reason: Reason) -> Bool {
  claim result == (facts.favors(reason, winner) and not is_barred(self, facts, winner, reason))

  facts.favors(reason, winner) and @bar(facts, winner, reason) is none
}

// Whatever the player has ruled before, a case with any fact in it can be decided.
pub proof fn there_is_always_a_choice(book: Lawbook, facts: Facts, plea: Reason, side: Side) {
  require facts.favors(plea, side)

  claim any reason in Reason.all {
    book.allows(facts, :claimant, reason) or book.allows(facts, :respondent, reason)
  }
}

pub fn Lawbook.add_ruling(edit self, facts: Facts, winner: Side, reason: Reason) {
  require @allows(facts, winner, reason)

  claim settles(self, facts, reason, winner)

  // It gives no other law a case that it didn't have.
  claim every other: Reason {
    every side: Side {
      if other != reason and settles(self, facts, other, side) {
        settles(old self, facts, other, side)
      }
    }
  }

  claim @rulings.size == (old @rulings).size + 1 and @rulings[..@rulings.size - 1] == old @rulings

  // The new ruling puts its reason above each of the loser's laws that it wasn't above already, and
  // above nothing else.
  claim @rulings.last() is some(made)
    and made.is_standing
    and made.reason == reason
    and every rival: Reason {
      made.outranks.has(rival)
        == (is_law(old self, rival)
          and facts.favors(rival, winner.other())
          and not is_above(old self, reason, rival))
    }

  outranks = @laws_for(facts, winner.other()).filter(rival => @ranking(reason, rival) is none)
  @rulings.push(Ruling { reason, outranks })

  prove every other: Reason {
    is_law(self, other) == (other == reason or is_law(old self, other))
  }

  prove every rival in @rulings[@rulings.size - 1].outranks { is_above(self, reason, rival) }
  prove every rival: Reason {
    if rival != reason and is_above(old self, reason, rival) { is_above(self, reason, rival) }
  }

  prove every rival: Reason {
    if is_law(self, rival) and facts.favors(rival, winner.other()) {
      rival != reason
        and (@rulings[@rulings.size - 1].outranks.has(rival) or is_above(old self, reason, rival))
    }
  }

  prove every high: Reason {
    every low: Reason {
      if high != reason and is_above(self, high, low) { is_above(old self, high, low) }
    }
  }
}

pub fn Lawbook.overturn(edit self, id: Size) {
  require id < @rulings.size

  claim has_struck_out(old self, self, [id])

  @rulings[id].is_standing = false
}

// Each of the fallen rulings no longer stands, and nothing else in the book has changed.
pub spec fn has_struck_out(was: Lawbook, now: Lawbook, fallen: [Size]) -> Bool {
  now.rulings.size == was.rulings.size and every id, ruling in was.rulings {
    now.rulings[id].is_standing == (ruling.is_standing and not fallen.has(id))
      and now.rulings[id].reason == ruling.reason
      and now.rulings[id].outranks == ruling.outranks
  }
}

pub fn Lawbook.standing(self) -> List<Size> {
  claim every id: Size {
    result.has(id) == (id < @rulings.size and @rulings[id].is_standing)
  }

  List.filled_by(@rulings.size, id => Size(id)).filter(id => @rulings[id].is_standing)
}

pub fn Lawbook.standing_for(self, reason: Reason) -> List<Size> {
  claim every id: Size {
    result.has(id)
      == (id < @rulings.size and @rulings[id].is_standing and @rulings[id].reason == reason)
  }

  @standing().filter(id => @rulings[id].reason == reason)
}
