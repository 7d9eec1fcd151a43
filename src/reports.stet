// The report that ends each season, and the flight south.
import ./court { CaseId, RulingId }
import ./flock { Flock, GooseId }
import ./game { Flight, Game }
import ./grudges { Ledger }
import ./page { Page, listed }
import ./record

// What the geese decided by themselves this season under one ruling.
data Tally { cases: Set<CaseId> = Set(), subjects: List<Text> = [] }

fn tallies(game: Game) -> Map<RulingId, Tally> {
  var by_ruling = Map<RulingId, Tally>()
  for id, case in game.court.cases {
    for verdict in case.verdicts {
      if verdict.date != game.date or verdict.new_ruling is not none { continue }
      edit tally = by_ruling.get_or_insert(verdict.decision.grounds[0], Tally {})
      tally.cases.add(id)
      tally.subjects.push_unique(record.subject_title(game.flock, case.quarrel.subject))
    }
  }

  by_ruling
}

fn show_laws_at_work(edit page: Page, game: Game) {
  by_ruling = tallies(game)
  if by_ruling.is_empty() { return page.say("Your laws settled nothing without you.") }

  page.say("What your laws have done:")
  for id in by_ruling.keys().sorted() {
    tally = by_ruling.get(id) else panic("the id is one of the keys")
    reason = record.quoted([game.court.book.rulings[id].reason])
    cases = tally.cases.size.with_noun("case", "cases")
    page.item("  ", "Ruling {id + 1} ({reason}) settled {cases}: {listed(tally.subjects)}.")
  }
}

fn losses_this_season(game: Game, goose: GooseId) -> Int {
  game.court.cases.sum(case => {
    case.verdicts.count(verdict => verdict.date == game.date and case.loser(verdict) == goose)
  })
}

fn show_worst_hit(edit page: Page, game: Game) {
  goose = game.flock.residents().max_by(id => losses_this_season(game, id)) else return
  losses = losses_this_season(game, goose)
  if losses >= 3 {
    page.say("{game.flock.name(goose)} lost {losses} times, and has taken to standing very still.")
  }
}

// Names whichever are fewer: the birds that a goose refuses, or those that it will still follow.
fn stance(game: Game, ledger: Ledger, follower: GooseId) -> Text? {
  others = game.flock.residents().filter(id => id != follower)
  refused = others.filter(ahead => not ledger.will_follow(follower, ahead))
  tolerated = others.filter(ahead => ledger.will_follow(follower, ahead))
  if refused.is_empty() { return none }
  if tolerated.is_empty() { return "will follow nobody, and could only lead" }
  if tolerated.size < refused.size {
    return "will follow only {record.names(game.flock, tolerated)}"
  }

  "won't follow {record.names(game.flock, refused)}"
}

pub fn show_shunned(edit page: Page, game: Game, ledger: Ledger) {
  residents = game.flock.residents()
  shunned = residents.filter(ahead => {
    residents.all(follower => follower == ahead or not ledger.will_follow(follower, ahead))
  })

  if not shunned.is_empty() {
    page.say(
      "Nobody will follow {record.names(game.flock, shunned)}. A V has two tips for such birds."
    )
  }
}

fn show_refusals(edit page: Page, game: Game) {
  ledger = game.ledger()
  residents = game.flock.residents()
  if ledger.refusals(residents).is_empty() { return page.say("Everyone is on honking terms.") }

  page.say("Who will fly behind whom:")
  for follower in residents {
    if stance(game, ledger, follower) is some(text) {
      page.item("  {game.flock.name(follower).pad_end(9)} ", text)
    }
  }

  show_shunned(edit page, game, ledger)
}

// Draws the V from above, with the leader at the top.
pub fn draw_v(edit page: Page, flock: Flock, v: [GooseId]) {
  center = 32
  page.gap()
  leader = flock.name(v[0])
  page.lines.push("{" ".repeat(center - leader.size / 2)}{leader}")
  var spread = 0
  for pair in v[1..].chunks(2) {
    spread += 3
    left = flock.name(pair[0]).pad_start(center - spread)
    right: Text = if pair.size == 2 { "{" ".repeat(2 * spread)}{flock.name(pair[1])}" } else { "" }
    page.lines.push("{left}{right}")
  }

  page.gap()
}

pub fn show_displaced_leader(edit page: Page, flock: Flock, flight: Flight) {
  id = flight.displaced_leader else return
  goose = flock.geese[id]
  page.say("{goose.name} can't lead today: with {goose.sex.them} in front, fewer birds could go.")
}

pub fn show_leader(edit page: Page, game: Game) {
  named = game.leader else return page.say("Nobody is named to lead the V.")
  page.say("{game.flock.name(named)} is named to lead the V.")
  show_displaced_leader(edit page, game.flock, game.flight())
}

pub fn announce_vacancy(edit page: Page, flock: Flock, retired: GooseId) {
  page.say("{flock.name(retired)} was named to lead the V. The post is vacant.")
}

fn show_who_would_be_left(edit page: Page, game: Game) {
  flight = game.flight()
  if flight.left_behind.is_empty() {
    return page.say("If the flock left today, everyone could go.")
  }

  page.say(
    "If the flock left today, the best V would leave {record.names(game.flock, flight.left_behind)} behind. Ask why v, and consider what you might overturn."
  )
}

pub fn show_season(edit page: Page, game: Game) {
  page.gap()
  page.say("REPORT for the {game.date.text()}")
  show_laws_at_work(edit page, game)
  show_worst_hit(edit page, game)
  show_refusals(edit page, game)
  show_who_would_be_left(edit page, game)
}

pub fn announce_flight(edit page: Page, game: Game, flight: Flight) {
  page.heading("THE FLIGHT SOUTH")
  draw_v(edit page, game.flock, flight.v)
  show_displaced_leader(edit page, game.flock, flight)
  if flight.left_behind.is_empty() {
    years = game.years_south.with_noun("year", "years")
    page.say("All {flight.v.size} arrive. You have got everyone south for {years}.")
  } else {
    page.say("Left behind: {record.names(game.flock, flight.left_behind)}, facing the other way.")
  }
}

table epitaph(years_south: Int) -> Str {
  0     => "The bench has been returned to the bins."
  1..=2 => "You will be remembered, as geese remember everything."
  3..=5 => "Your judgments are cited as far away as the reservoir."
  6..=9 => "A statue is proposed. There is already a case about who may stand on it."
  else  => "The swans have written to ask whether you are available."
}

pub fn show_ending(edit page: Page, game: Game) {
  years = game.years_south.with_noun("year", "years")
  rulings = game.court.book.rulings.size.with_noun("ruling", "rulings")
  page.gap()
  page.say("THE END. You got everyone south for {years}, on {rulings}.")
  page.say(epitaph(game.years_south))
}
