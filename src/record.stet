// The wording of the court record: birds, cases, facts, rulings and verdicts.
import ./court { CaseId, RulingId }
import ./evidence { Reason }
import ./flock { Flock, GooseId }
import ./game { Game }
import ./page { Page, listed }
import ./quarrels { Quarrel, Subject, Thing }

pub fn subject_title(flock: Flock, subject: Subject) -> Text {
  match subject {
    :thing(thing) => thing.title
    :spouse(id) => "{flock.name(id)} (a {flock.geese[id].sex.spouse})"
  }
}

pub fn case_title(game: Game, id: CaseId) -> Text {
  quarrel = game.court.cases[id].quarrel
  parties = "{game.flock.name(quarrel.claimant)} v. {game.flock.name(quarrel.respondent)}"
  "{parties}, over {subject_title(game.flock, quarrel.subject)}"
}

table remarks_on(thing: Thing) -> List<Text> {
  :rock     => ["Both claim it. Neither has blinked since Tuesday.", "It has clouded over. Neither party regards this as relevant."]
  :pondweed => ["The pond is full of pondweed. The parties want this piece.", "Each party has one end of it."]
  :puddle   => ["The puddle is four feet from the pond.", "The court is asked to hurry, as the exhibit is evaporating."]
  :nest     => ["It is dry, south-facing and handy for the bins.", "Both parties have already brought a twig."]
  :slipway  => ["The bank is thirty feet wide.", "The parties met head on at dawn, and are still there."]
  :postman  => ["The postman was not asked.", "He has another ankle. It is not thought to be as good."]
  :shade    => ["The shade keeps moving. Each party blames the other.", "There is room for nine."]
  :snail    => ["The snail is attempting to leave the jurisdiction.", "The snail has declined to give evidence."]
  :glove    => ["Neither party has hands.", "Neither party knows what it is. Both have always wanted one."]
  :windfall => ["It fell on one party and rolled toward the other.", "A wasp has also registered an interest."]
  :stubble  => ["The field is forty acres. The dispute concerns one corner.", "The farmer's claim was struck out, as he is not a goose."]
  :outflow  => ["Nobody has asked why it is warm.", "It seats one."]
  :green    => ["A tournament is waiting to play through.", "Both parties have left their mark on it."]
  :lounger  => ["There was a towel on it. There is no longer a towel.", "The previous occupant is watching from the pool."]
  :tussock  => ["It was larger when the case was filed.", "The court is also standing on it."]
  :sandwich => ["It is egg and cress. Nobody wishes to discuss the egg.", "Exhibit A is smaller than it was this morning."]
}

pub fn remark(game: Game, id: CaseId) -> Text {
  remarks: List<Text> = match game.court.cases[id].quarrel.subject {
    :thing(thing) => remarks_on(thing)
    :spouse(prize) => [
      "{game.flock.name(prize)} has a preference, which is inadmissible.",
      "{game.flock.name(prize)} has been labeled Exhibit A.",
    ]
  }

  remarks[id % remarks.size]
}

fn times(count: Int) -> Text {
  if count == 1 { "once" } else if count == 2 { "twice" } else { "{count} times" }
}

// Words a fact that's in evidence, as in "she is older, by 3 years".
pub fn fact_text(flock: Flock, quarrel: Quarrel, reason: Reason) -> Text {
  fact = quarrel.facts.by_reason.get(reason) else panic("only facts in evidence are worded")
  margin = fact.margin
  it = if quarrel.subject is :spouse(prize) { flock.geese[prize].sex.them } else { "it" }
  predicate: Text = match reason {
    :older => "is older, by {margin.with_noun("year", "years")}"
    :heavier => "is heavier, by {margin.with_noun("pound", "pounds")}"
    :louder => "is louder, by {margin.with_noun("decibel", "decibels")}"
    :eggs => "has {margin.with_noun("more egg", "more eggs")}"
    :goslings => "has {margin.with_noun("more gosling", "more goslings")}"
    :limp => "has a limp"
    :flooded => "was flooded out"
    :guest => "is a guest"
    :turn => "lost last time"
    :first => "was there first, by {margin.with_noun("second", "seconds")}"
    :sitting => "is sitting on {it}"
    :bitten => "was bitten, {times(margin)}"
    :please => "said please, {times(margin)}"
    :witness => "has {margin.with_noun("witness", "witnesses")}, from among the moorhens"
    :upset => "is more upset, by {margin} percent"
  }

  "{flock.geese[quarrel.party(fact.side)].sex.they} {predicate}"
}

pub fn names(flock: Flock, birds: [GooseId]) -> Text { listed(birds.map(id => "{flock.name(id)}")) }

pub fn quoted(reasons: [Reason]) -> Text { listed(reasons.map(reason => "'{reason.name}'")) }

// Returns "case 3" or "cases 1 and 4", counting from 1 and naming each once.
pub fn numbered(noun: Str, ids: [Size]) -> Text {
  numbers = Set.of(ids).keys().sorted().map(id => "{id + 1}")
  "{noun}{if numbers.size == 1 { "" } else { "s" }} {listed(numbers)}"
}

pub fn cite(rulings: [RulingId]) -> Text { numbered("ruling", rulings) }

// Every screen words a ruling by this, so that none can show a reversed ranking without its mark.
pub fn ruling_text(game: Game, id: RulingId) -> Text {
  ruling = game.court.book.rulings[id]
  if ruling.outranks.is_empty() { return ruling.reason.law }

  marks = ruling.outranks.filter_map(low => {
    prevailing = try game.court.book.reversal(id, low)
    " [no longer holds against {quoted([low])}, because of {cite([prevailing])}]"
  })

  "{ruling.reason.law}, even against {quoted(ruling.outranks)}{marks.join("")}"
}

// Returns a sentence for each bird whom the verdict left single, apart from its loser. `why`
// repeats them, so they have to stay true if the bird marries again.
pub fn partings(game: Game, id: CaseId, hearing: Size) -> List<Text> {
  case = game.court.cases[id]
  loser = case.loser(case.verdicts[hearing])
  game.register.left_single_by(id, hearing).filter(change => change.bird != loser).map(change => {
    "{game.flock.name(change.former_mate())} has left {game.flock.name(change.bird)}, who is single as of this verdict."
  })
}

pub fn announce_verdict(edit page: Page, game: Game, id: CaseId, hearing: Size) {
  case = game.court.cases[id]
  verdict = case.verdicts[hearing]
  winner = game.flock.name(case.winner(verdict))
  fact = fact_text(game.flock, case.quarrel, verdict.decision.reason)
  page.gap()
  if verdict.new_ruling is some(ruling) {
    page.say("The court finds for {winner}: {fact}.")
    page.say("RULING {ruling + 1}: {ruling_text(game, ruling)}.")
  } else {
    kind = if hearing == 0 { "Case" } else { "Rehearing of case" }
    page.say("{kind} {id + 1}: {case_title(game, id)}.")
    page.item("  ", "{winner} wins under {cite(verdict.decision.grounds)}: {fact}.")
  }

  for parting in partings(game, id, hearing) { page.item("  ", parting) }
}
