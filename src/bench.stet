// What the player sees of a case that needs a ruling.
import ./court { CaseId }
import ./evidence { Side }
import ./flock { GooseId }
import ./game { Choice, Game }
import ./grudges { Ledger, Outcome, breaking_point }
import ./page { Page }
import ./record

fn why_it_is_here(game: Game, id: CaseId) -> Text {
  quarrel = game.court.cases[id].quarrel
  if Side.all.all(side => game.court.book.laws_for(quarrel.facts, side).is_empty()) {
    return "No law fits."
  }

  camps = Side.all.map(side => {
    laws = game.court.book.laws_for(quarrel.facts, side)
    "{record.quoted(laws)} for {game.flock.name(quarrel.party(side))}"
  })

  "Your laws disagree: {camps.join(", but ")}."
}

// A bird who would resent the winner. It has a mark if that would make it stop following.
pub data Reaction { holder: GooseId, weight: Int, is_marked: Bool }

// `ledger` is the game's own, which is worth working out just once for all the choices in a case.
pub fn reactions(game: Game, ledger: Ledger, id: CaseId, plea: Choice) -> List<Reaction> {
  case = game.court.cases[id]
  outcome = Outcome {
    winner: plea.winner,
    reason: plea.reason,
    is_rehearing: not case.verdicts.is_empty(),
  }

  winner = case.quarrel.party(plea.winner)
  grudges.provoked(game.flock, case.quarrel, outcome).map(grudge => {
    others = ledger.between(grudge.holder, winner).filter(entry => entry.case != id)
    before = others.sum(entry => entry.grudge.weight)
    is_marked = before < breaking_point <= before + grudge.weight
    Reaction { holder: grudge.holder, weight: grudge.weight, is_marked }
  })
}

// Says who would resent the winner and by how much, and marks each who would stop following.
fn reactions_text(game: Game, id: CaseId, plea: Choice) -> Text {
  notes = reactions(game, game.ledger(), id, plea).map(reaction => {
    "{game.flock.name(reaction.holder)} +{reaction.weight}{if reaction.is_marked { "!" } else { "" }}"
  })

  if notes.is_empty() { "nobody would mind" } else { notes.join(", ") }
}

fn show_plea(edit page: Page, game: Game, id: CaseId, plea: Choice) {
  quarrel = game.court.cases[id].quarrel
  book = game.court.book
  number = if game.choices(id).find(plea) is some(at) { "{at + 1}" } else { "-" }
  standing = if book.bar(quarrel.facts, plea.winner, plea.reason) is some(bar) {
    " (barred: {record.cite([bar])} put {record.quoted([book.rulings[bar].reason])} above it)"
  } else if book.source(plea.reason) is not none {
    " (law)"
  } else {
    ""
  }

  page.item(
    "  {number.pad_start(2)}  {plea.reason.name.pad_end(9)} ",
    "{record.fact_text(game.flock, quarrel, plea.reason)}{standing}",
  )
  if game.choices(id).has(plea) {
    page.item("                  -> ", reactions_text(game, id, plea))
  }
}

pub fn show_case(edit page: Page, game: Game, id: CaseId) {
  quarrel = game.court.cases[id].quarrel
  page.gap()
  if game.court.cases[id].verdicts.last() is some(earlier) {
    loser = game.flock.name(game.court.cases[id].loser(earlier))
    page.say("REHEARING of case {id + 1}: {record.case_title(game, id)}")
    page.say("The facts are those of the {quarrel.date.text()}. {loser} lost at the last hearing.")
  } else {
    page.say("CASE {id + 1}: {record.case_title(game, id)}")
    page.say(record.remark(game, id))
  }

  page.say(why_it_is_here(game, id))
  if game.court.book.is_circle(quarrel.facts) {
    page.say("Your rulings go round in a circle. Any reason may be given, to break it.")
  }

  for winner in Side.all {
    page.gap()
    page.say("For {game.flock.name(quarrel.party(winner))}:")
    for reason in quarrel.facts.reasons_for(winner) {
      show_plea(edit page, game, id, Choice { winner, reason })
    }
  }

  if game.court.book.rulings.is_empty() {
    page.gap()
    page.say(
      "Each arrow shows who would resent the winner, and by how much. A ! marks a bird who would reach {breaking_point}, and refuse to fly behind the winner."
    )
  }
}
