// Answers to "why". Each one ends at the player's own rulings, and says when they were made.
import ./commands { Topic }
import ./court { CaseId, Grudge, RulingId, Verdict }
import ./evidence { Reason, Side }
import ./flock { GooseId }
import ./formation { Refusals }
import ./game { Game }
import ./grudges { Entry, Ledger }
import ./page { Page, listed }
import ./record
import ./reports
import ./statutes

fn show_origin(edit page: Page, game: Game, id: RulingId) {
  (case, verdict) = game.court.origin(id)
  winner = game.flock.name(game.court.cases[case].winner(verdict))
  fate = if game.court.book.rulings[id].is_standing { "" } else { " You have since overturned it." }
  page.item(
    "  Ruling {id + 1}: ",
    "{record.ruling_text(game, id)}. You made it in the {verdict.date.text()}, finding for {winner} in case {case + 1} ({record.case_title(game, case)}).{fate}",
  )
}

fn show_origins(edit page: Page, game: Game, rulings: [RulingId]) {
  if rulings.is_empty() { return }

  page.gap()
  page.say("In your own words:")
  for id in Set.of(rulings).keys().sorted() { show_origin(edit page, game, id) }
}

fn grievance(game: Game, id: CaseId, verdict: Verdict, grudge: Grudge) -> Text {
  case = game.court.cases[id]
  holder = game.flock.geese[grudge.holder]
  loser = game.flock.name(case.loser(verdict))
  subject = record.subject_title(game.flock, case.quarrel.subject)

  // A bird can lose a case over a husband whom she keeps, or whom she never had.
  loss = if case.quarrel.subject is :spouse(_) { "the case over {subject}" } else { subject }
  injury = match grudge.role {
    :loser => "lost {loss}"
    :mate => "was married to {loser}, who lost {loss}"
    :onlooker => "saw {loser} lose {loss}"
    :heir(mother) => "heard from {game.flock.name(mother)} how {loser} lost {loss}"
  }

  if not grudge.is_principled { return injury }
  "{injury} despite {record.quoted([holder.creed])}, in which {holder.sex.they} believes"
}

fn show_verdict(edit page: Page, game: Game, id: CaseId, hearing: Size) {
  case = game.court.cases[id]
  verdict = case.verdicts[hearing]
  winner = game.flock.name(case.winner(verdict))
  judge = if verdict.new_ruling is none { "the geese" } else { "you" }
  occasion = if hearing == 0 { "In" } else { "At a rehearing in" }
  fact = record.fact_text(game.flock, case.quarrel, verdict.decision.reason)
  page.gap()
  page.say(
    "{occasion} the {verdict.date.text()}, {judge} found for {winner} under {record.cite(verdict.decision.grounds)}: {fact}."
  )

  for parting in record.partings(game, id, hearing) { page.say(parting) }
  if verdict.grudges.is_empty() { return page.say("Nobody minded.") }
  is_wiped_out = hearing + 1 < case.verdicts.size
  page.say(if is_wiped_out { "Grudges, since wiped out:" } else { "Grudges that it caused:" })
  for grudge in verdict.grudges {
    holder = game.flock.name(grudge.holder)
    page.item("  {grudge.weight}  ", "{holder} {grievance(game, id, verdict, grudge)}.")
  }
}

pub fn explain_case(edit page: Page, game: Game, id: CaseId) {
  case = game.court.cases[id]
  page.say("Case {id + 1}: {record.case_title(game, id)}.")
  for side in Side.all {
    pleas = case.quarrel.facts.reasons_for(side)
      .map(reason => { record.fact_text(game.flock, case.quarrel, reason) })

    page.item("  For {game.flock.name(case.quarrel.party(side))}: ", "{pleas.join("; ")}.")
  }

  for hearing in 0..case.verdicts.size { show_verdict(edit page, game, id, hearing) }
  var rulings = case.verdicts.flat_map(verdict => verdict.decision.grounds)
  if case.is_waiting {
    page.gap()
    page.say("It is waiting to be heard.")
    for side in Side.all {
      book = game.court.book
      rulings.extend(book.laws_for(case.quarrel.facts, side).filter_map(law => book.source(law)))
    }
  }

  show_origins(edit page, game, rulings)
}

pub fn explain_ruling(edit page: Page, game: Game, id: RulingId) {
  show_origin(edit page, game, id)
  page.say("Those who have lost by it:")
  statutes.show_losers(edit page, game, [id])
}

pub fn explain_reason(edit page: Page, game: Game, reason: Reason) {
  book = game.court.book
  status = if book.source(reason) is none { "not law" } else { "law" }
  page.say("It is {status} that {reason.law}.")
  show_origins(edit page, game, book.standing().filter(id => {
    book.rulings[id].reason == reason or book.rulings[id].outranks.has(reason)
  }))
}

fn rulings_behind(game: Game, entries: [Entry]) -> List<RulingId> {
  entries.flat_map(entry => entry.verdict(game.court).decision.grounds)
}

// Lists one bird's grudges against another, and returns the rulings behind them.
fn show_feud(edit page: Page, game: Game, holder: GooseId, against: GooseId) -> List<RulingId> {
  ledger = game.ledger()
  entries = ledger.between(holder, against)
  if entries.is_empty() { return [] }

  stance = if ledger.will_follow(holder, against) { "resents" } else { "won't follow" }
  total = ledger.total(holder, against)
  page.say("{game.flock.name(holder)} {stance} {game.flock.name(against)} (grudges {total}):")
  for entry in entries {
    verdict = entry.verdict(game.court)
    page.item(
      "  {entry.grudge.weight}  ",
      "Case {entry.case + 1}, under {record.cite(verdict.decision.grounds)}: {game.flock.geese[holder].sex.they} {grievance(game, entry.case, verdict, entry.grudge)}.",
    )
  }

  rulings_behind(game, entries)
}

pub fn explain_pair(edit page: Page, game: Game, one: GooseId, other: GooseId) {
  rulings = show_feud(edit page, game, one, other) + show_feud(edit page, game, other, one)
  if rulings.is_empty() { page.say("There is no grudge between them.") }
  show_origins(edit page, game, rulings)
}

fn show_history(edit page: Page, game: Game, goose: GooseId) {
  var won = List<Text>(), lost = List<Text>(), awarded = List<Text>()
  for id, case in game.court.cases {
    verdict = case.verdicts.last() else continue
    if case.winner(verdict) == goose { won.push("{id + 1}") }
    if case.loser(verdict) == goose { lost.push("{id + 1}") }
    if case.quarrel.subject == :spouse(goose) { awarded.push("{id + 1}") }
  }

  for (label, cases) in [("won", won), ("lost", lost), ("awarded in", awarded)] {
    if not cases.is_empty() { page.item("  Cases {label}: ", listed(cases)) }
  }
}

// Says how a bird came to be married or single today, and returns the rulings behind that.
fn show_marriage(edit page: Page, game: Game, id: GooseId) -> List<RulingId> {
  change = game.register.latest(id) else return []
  goose = game.flock.geese[id]
  :verdict(case, hearing) = change.cause else {
    page.say("{goose.name} has been single since {game.flock.name(change.former_mate())} retired.")
    return []
  }

  verdict = game.court.cases[case].verdicts[hearing]
  state = match change.now {
    some(mate) => "married to {game.flock.name(mate)} since"
    none => "single since {game.flock.name(change.former_mate())} left {goose.sex.them} at"
  }

  occasion = if hearing == 0 { "the first hearing" } else { "a rehearing" }
  page.say(
    "{goose.name} has been {state} {occasion} of case {case + 1}, in the {verdict.date.text()}, under {record.cite(verdict.decision.grounds)}."
  )
  verdict.decision.grounds
}

pub fn explain_goose(edit page: Page, game: Game, id: GooseId) {
  goose = game.flock.geese[id]
  page.say("{goose.name} believes that {goose.creed.law}.")
  show_history(edit page, game, id)
  page.gap()
  if goose.is_retired {
    return page.say("{goose.name} has retired, and is above such things.")
  }

  behind_marriage = show_marriage(edit page, game, id)
  page.gap()
  var behind_grudges = List<RulingId>()
  for other in game.flock.residents() { behind_grudges += show_feud(edit page, game, id, other) }
  if behind_grudges.is_empty() {
    page.say("{goose.name} holds no grudges, and feels rather left out.")
  }

  show_origins(edit page, game, behind_marriage + behind_grudges)
}

// Gives each refusal an entry of its own, with its cases.
fn show_in_full(edit page: Page, game: Game, ledger: Ledger, refusals: Refusals) {
  for (follower, ahead) in refusals {
    entries = ledger.between(follower, ahead)
    cases = record.numbered("case", entries.map(entry => entry.case))
    feud = "{game.flock.name(follower)} won't follow {game.flock.name(ahead)}"
    page.item("  - ", "{feud}: {cases}, under {record.cite(rulings_behind(game, entries))}.")
  }
}

// Gives one entry to each bird who is refused.
fn show_in_brief(edit page: Page, game: Game, ledger: Ledger, refusals: Refusals) {
  residents = game.flock.residents()
  for ahead in residents {
    refusers = residents.filter(follower => refusals.has((follower, ahead))).map(follower => {
      rulings = rulings_behind(game, ledger.between(follower, ahead))
      "{game.flock.name(follower)} ({record.cite(rulings)})"
    })

    if refusers.is_empty() { continue }
    page.item("  - ", "{game.flock.name(ahead)} won't be followed by {listed(refusers)}.")
  }
}

// Traces every refusal, since those among the birds who can go also decide which places are left,
// and whether the named leader can take the front.
pub fn explain_v(edit page: Page, game: Game) {
  flight = game.flight()
  page.say("The clerk has tried every order, and can do no better than this:")
  reports.draw_v(edit page, game.flock, flight.v)
  is_whole = flight.left_behind.is_empty()
  if is_whole { page.say("Everyone can bear the bird ahead.") }
  if is_whole and flight.displaced_leader is none { return }

  ledger = game.ledger()
  refusals = game.refusals()
  others = refusals.filter(((follower, ahead)) => flight.v.has(follower) and flight.v.has(ahead))
  if not is_whole {
    page.say("That leaves out {record.names(game.flock, flight.left_behind)}.")
  }

  reports.show_displaced_leader(edit page, game.flock, flight)
  show_in_full(edit page, game, ledger, refusals.difference(others))
  if not others.is_empty() {
    page.say(if is_whole { "That comes of the pond's refusals:" } else { "Among the rest:" })
    show_in_brief(edit page, game, ledger, others)
  }

  reports.show_shunned(edit page, game, ledger)
  entries = ledger.entries.filter(entry => refusals.has((entry.grudge.holder, entry.against)))
  show_origins(edit page, game, rulings_behind(game, entries))
}

// `latest_case` is the one whose verdict was announced last.
pub fn explain(edit page: Page, game: Game, topic: Topic, latest_case: CaseId) {
  court = game.court
  match topic {
    :latest if game.is_over => explain_v(edit page, game)
    :latest => explain_case(edit page, game, latest_case)
    :case(number) if 1 <= number <= court.cases.size => explain_case(edit page, game, number - 1)
    :case(number) => page.say("There is no case {number}.")
    :ruling(number) if 1 <= number <= court.book.rulings.size => {
      explain_ruling(edit page, game, number - 1)
    }
    :ruling(number) => page.say("There is no ruling {number}.")
    :reason(reason) => explain_reason(edit page, game, reason)
    :goose(id) => explain_goose(edit page, game, id)
    :pair(one, other) => explain_pair(edit page, game, one, other)
    :v => explain_v(edit page, game)
  }
}
