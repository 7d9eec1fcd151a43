// The player's rulings as a list, and what it would take to overturn some.
import ./court { RulingId }
import ./game { Game }
import ./page { Page }
import ./record

pub fn show_laws(edit page: Page, game: Game) {
  standing = game.court.book.standing()
  if standing.is_empty() {
    return page.say("There are no laws. The geese are managing somehow.")
  }

  ledger = game.ledger()
  for id in standing {
    cases = game.court.cases_lost_by([id])
    caused = ledger.entries.filter(entry => entry.verdict(game.court).decision.grounds.has(id))
    ill_will = caused.sum(entry => entry.grudge.weight)
    page.item(
      "{"{id + 1}".pad_start(4)}  ",
      "{record.ruling_text(game, id)} ({cases.size.with_noun("case", "cases")}, grudges {ill_will})",
    )
  }
}

// Lists each goose who has ever lost by one of the rulings, and in which cases.
pub fn show_losers(edit page: Page, game: Game, rulings: [RulingId]) {
  for id, goose in game.flock.geese {
    lost = game.court.cases_lost_by(rulings).filter(at => {
      case = game.court.cases[at]
      case.verdicts.any(verdict => {
        case.loser(verdict) == id and verdict.decision.grounds.any(ruling => rulings.has(ruling))
      })
    })

    if lost.is_empty() { continue }
    whereabouts = if goose.is_retired { ", from the vicarage lawn" } else { "" }
    page.item("  ", "{goose.name} ({record.numbered("case", lost)}){whereabouts}")
  }
}

// What the remaining laws would make of the rehearings, before any new ruling.
data Forecast { upheld: Int = 0, reversed: Int = 0, returned: Int = 0 }

fn forecast(game: Game, rulings: [RulingId]) -> Forecast {
  var book = copy game.court.book, counts = Forecast {}
  for id in rulings { book.overturn(id) }
  for id in game.court.cases_lost_by(rulings) {
    case = game.court.cases[id]
    match book.decide(case.quarrel.facts)?.winner {
      none => counts.returned += 1
      some(winner) if case.verdicts.last()?.decision.winner == winner => counts.upheld += 1
      some(_) => counts.reversed += 1
    }
  }

  counts
}

// A reason stays law for as long as any standing ruling gives it.
fn show_survivors(edit page: Page, game: Game, rulings: [RulingId]) {
  book = game.court.book
  for reason in Set.of(rulings.map(id => book.rulings[id].reason)) {
    survivors = book.standing_for(reason).filter(id => not rulings.has(id))
    if survivors.is_empty() { continue }
    page.say(
      "{record.quoted([reason])} would still be law, by {record.cite(survivors)}. To be rid of it, type: overturn {reason.name}"
    )
  }
}

pub fn show_queue(edit page: Page, game: Game, rulings: [RulingId]) {
  for id in rulings { page.say("Ruling {id + 1}: {record.ruling_text(game, id)}.") }
  show_survivors(edit page, game, rulings)
  rehearings = game.court.cases_lost_by(rulings).size.with_noun("rehearing", "rehearings")
  page.say("A queue is forming, for {rehearings}:")
  show_losers(edit page, game, rulings)
  counts = forecast(game, rulings)
  page.say(
    "Your other laws would reverse {counts.reversed}, uphold {counts.upheld} and send {counts.returned} back to you."
  )
  page.say("These figures hold only until you make a new ruling.")
  page.say("A rehearing replaces a case's grudges, and its loser resents it by 1 more.")
  page.say("To see the whole outcome, type: moot {rulings.map(id => "{id + 1}").join(" ")}")
}
