import random
import ./flock { Flock }
import ./formation
import ./game { Choice }
import ./helpers { latest_grounds, said, spelled }
import ./players { Player, doomed_player, play }

const first_ruling = "Ruling 1: the older bird prevails. You made it in the spring of year 1, finding for Maud in case 1 (Maud v. Pickle, over the sunny rock)."

test "before any ruling, why has pleas to give, but no law and no grudge" {
  var player = Player(11)
  prompt = "> Your ruling in case 1? Type a number, or help."
  expect player.reply("why 1")
    == "Case 1: Maud v. Pickle, over the sunny rock. For Maud: she is older, by 3 years; she has 6 more eggs. For Pickle: he was there first, by 2 seconds. It is waiting to be heard. {prompt}"
  expect player.reply("why older") == "It is not law that the older bird prevails. {prompt}"
  expect player.reply("why maud pickle") == "There is no grudge between them. {prompt}"
}

test "why gives the laws that disagree over a case that's waiting" {
  var player = play(80, "older, louder")
  answer = player.reply("why 6")
  expect answer.contains(
    "It is waiting to be heard. In your own words: Ruling 1: the older bird prevails. You made it"
  )
  expect answer.contains("Ruling 2: the louder bird prevails. You made it")
}

test "a case, its grudge and its ruling each lead back to the player's words" {
  var game = Game(1)
  game.rule(Choice { winner: :claimant, reason: :older })
  case = said((edit page) => explain_case(edit page, game, 0))
  pair = said((edit page) => explain_pair(edit page, game, 0, 1))
  ruling = said((edit page) => explain_ruling(edit page, game, 0))
  expect case.contains("you found for Maud under ruling 1: she is older, by 3 years.")
  expect pair.contains("Case 1, under ruling 1: he lost the sunny rock")
  expect ruling.contains("Pickle (case")
  expect [case, pair, ruling].all(text => text.contains(first_ruling))

  game.overturn([0])
  reheard = said((edit page) => explain_case(edit page, game, 0))
  expect reheard.contains("{first_ruling} You have since overturned it.")
}

fn names_origins(text: Str, rulings: [RulingId]) -> Bool {
  not rulings.is_empty() and rulings.all(id => text.contains("Ruling {id + 1}: the"))
}

test "every verdict and grudge of a game is traced to each ruling behind it" (seed: u8) {
  set_time_limit(120s)
  var game = Game(seed)
  for season in 0..7 {
    if not game.is_over and season > 0 { game.next_season() }
    helpers.rule_through_season(edit game)
    if season == 2 {
      game.overturn(game.court.book.standing().last_items(1))
      helpers.rule_through_season(edit game)
    }
  }

  for id, case in game.court.cases {
    text = said((edit page) => explain_case(edit page, game, id))
    expect case.verdicts.all(verdict => names_origins(text, verdict.decision.grounds))
  }

  ledger = game.ledger()
  for holder in game.flock.residents() {
    text = said((edit page) => explain_goose(edit page, game, holder))
    for entry in ledger.entries.filter(entry => entry.grudge.holder == holder) {
      grounds = entry.verdict(game.court).decision.grounds
      expect text.contains("Case {entry.case + 1}, under") and names_origins(text, grounds)
    }
  }
}

test "a bare why explains the latest verdict, or the V once the game is over" {
  var player = Player(1)
  expect player.reply("why").starts_with("Case 1: Maud v. Pickle")
  for line in ["why 0", "why case 99"] { expect player.reply(line).starts_with("There is no case") }

  expect player.reply("why ruling 1").starts_with("There is no ruling 1.")

  _ = player.enter("older")
  latest = player.game().case_at_bench() else player.game().court.cases.size
  expect player.reply("why").starts_with("Case {latest}:")

  var doomed = doomed_player()
  _ = doomed.enter("fly")
  expect doomed.reply("why").contains("That leaves out")
}

test "why tells each hearing of a case: who found for whom, under what, and who minded" (
  seed: u16,
) {
  set_time_limit(120s)
  game = helpers.eventful_game(seed)
  for id, case in game.court.cases {
    text = said((edit page) => explain_case(edit page, game, id))
    hearings = text.split_text("At a rehearing in")
    expect hearings.size == case.verdicts.size
    for at, verdict in case.verdicts {
      judge = if verdict.new_ruling is none { "the geese" } else { "you" }
      winner = game.flock.name(case.winner(verdict))
      expect hearings[at].contains(
        "the {verdict.date.text()}, {judge} found for {winner} under {spelled("ruling", verdict.decision.grounds)}:"
      )

      expect hearings[at].contains("Nobody minded.") == verdict.grudges.is_empty()
      expect hearings[at].contains("since wiped out")
        == (at < case.verdicts.size - 1 and not verdict.grudges.is_empty())

      loser = game.flock.name(case.loser(verdict))
      for grudge in verdict.grudges {
        how: Text = match grudge.role {
          :loser => "lost"
          :mate => "was married to {loser}, who lost"
          :onlooker => "saw {loser} lose"
          :heir(mother) => "heard from {game.flock.name(mother)} how {loser} lost"
        }

        expect hearings[at].contains(" {grudge.weight} {game.flock.name(grudge.holder)} {how} ")
      }
    }

    for ruling in 0..game.court.book.rulings.size {
      expect text.contains("Ruling {ruling + 1}: the") == case.was_lost_by(ruling)
    }
  }
}

test "why says where each ruling was made, and whether it still stands" (seed: u16) {
  game = helpers.eventful_game(seed)
  for id, case in game.court.cases {
    for verdict in case.verdicts {
      made = verdict.new_ruling else continue
      ruling = game.court.book.rulings[made]
      text = said((edit page) => explain_ruling(edit page, game, made))
      expect text.starts_with("Ruling {made + 1}: {ruling.reason.law}")
      expect Reason.all.all(low => text.contains("'{low.name}'") == ruling.outranks.has(low))
      expect text.contains(
        "in the {verdict.date.text()}, finding for {game.flock.name(case.winner(verdict))} in case {id + 1} ("
      )

      expect text.contains("since overturned") != ruling.is_standing
      for reason in [ruling.reason] + ruling.outranks {
        about = said((edit page) => explain_reason(edit page, game, reason))
        expect about.contains("Ruling {made + 1}: the") == ruling.is_standing
      }
    }
  }
}

test "why lists both sides of a feud, with each grudge's weight, case and rulings" (seed: u16) {
  set_time_limit(120s)
  game = helpers.eventful_game(seed)
  ledger = game.ledger()
  for one in game.flock.residents() {
    for other in game.flock.residents().filter(id => id < one) {
      text = said((edit page) => explain_pair(edit page, game, one, other))
      entries = ledger.between(one, other) + ledger.between(other, one)
      expect text.count(", under ruling") == entries.size
      for entry in entries {
        grounds = latest_grounds(game, entry.case)
        expect text.contains(
          " {entry.grudge.weight} Case {entry.case + 1}, under {spelled("ruling", grounds)}:"
        )

        expect grounds.all(id => text.contains("Ruling {id + 1}: the"))
      }
    }
  }
}

test "why says which belief of an onlooker lost" {
  var player = play(11, "eggs, 1")
  expect player.reply("why clive").contains(
    "Case 3, under ruling 1: he saw Hector lose right of way on the bank despite 'older', in which he believes."
  )
}

test "a bird who has retired keeps her cases, and why says where she is" {
  var player = play(1403, "1, 1, 1, next, next, 1, fly, 1, 1, next, next")
  losers = player.reply("why ruling 2")
  expect losers.contains("Maud (cases 5, 8 and 20), from the vicarage lawn")
  expect losers.count("vicarage") == 1
  expect player.reply("why maud").contains(
    "Cases won: 1, 3, 6, 14, 18, 19 and 21 Cases lost: 5, 8 and 20 Maud has retired, and is above such things. >"
  )
}

test "why lists the cases in which a bird was awarded, and leaves out a list that's empty" {
  var player = play(658, "1, 1, overturn 1 2, yes, 3, 1")
  answer = player.reply("why pickle")
  expect answer.contains("Cases won: 1 Cases awarded in: 3 and 4")
    and not answer.contains("Cases lost")
}

test "why lists the cases that a bird has won and lost, as they stand today" (seed: u16) {
  game = helpers.eventful_game(seed)
  for bird in 0..game.flock.geese.size {
    var won = List<Text>(), lost = List<Text>()
    for id, case in game.court.cases {
      verdict = case.verdicts[case.verdicts.size - 1]
      if case.winner(verdict) == bird { won.push("{id + 1}") }
      if case.loser(verdict) == bird { lost.push("{id + 1}") }
    }

    text = said((edit page) => explain_goose(edit page, game, bird))
    expect text.contains("Cases won: {listed(won)}") != won.is_empty()
    expect text.contains("Cases lost: {listed(lost)}") != lost.is_empty()
  }
}

test "why v traces the refusals among the birds who can go, after those of the bird left out" {
  var player = Player(768)
  answer = player.reply("older, louder, next, heavier, next, fly, heavier, why v")
  expect answer.contains("That leaves out Clive. - Maud won't follow Clive: cases 14, 21, 22, 24")
  expect answer.count(" won't follow ") == 8

  expect answer.contains(
    [
      "- Winifred won't follow Clive: cases 3 and 14, under ruling 2.",
      "Among the rest:",
      "- Maud won't be followed by Pickle (ruling 1), Agnes (ruling 1), Hector (ruling 1), Beryl (ruling 1) and Winifred (ruling 1).",
      "- Pickle won't be followed by Maud (rulings 2, 3 and 4), Agnes (rulings 2 and 3), Hector (rulings 2, 3 and 4), Beryl (rulings 2 and 3) and Winifred (ruling 2).",
      "- Hector won't be followed by Maud (rulings 1 and 2), Agnes (ruling 1), Beryl (ruling 1) and Winifred (ruling 1).",
      "Nobody will follow Maud and Pickle. A V has two tips for such birds.",
      "In your own words:",
    ].join(" ")
  )

  for number in 1..=4 { expect answer.count("Ruling {number}: the") == 1 }
}

test "each refusal by or of a bird who was left behind is traced" (seed: u8) {
  var game = Game(seed)
  while not game.is_over {
    helpers.rule_through_season(edit game)
    game.next_season()
  }

  text = said((edit page) => explain_v(edit page, game))
  ledger = game.ledger()
  for id in game.flight().left_behind {
    for entry in ledger.entries.filter(entry => entry.grudge.holder == id or entry.against == id) {
      expect ledger.will_follow(entry.grudge.holder, entry.against)
        or names_origins(text, entry.verdict(game.court).decision.grounds)
    }

    for other in game.flock.residents() {
      for (follower, ahead) in [(id, other), (other, id)] {
        feud = "{game.flock.name(follower)} won't follow {game.flock.name(ahead)}:"
        if ledger.will_follow(follower, ahead) {
          expect not text.contains(feud)
          continue
        }

        cases = ledger.between(follower, ahead).map(entry => entry.case)
        grounds = cases.flat_map(case => latest_grounds(game, case))
        expect text.contains("{feud} {spelled("case", cases)}, under {spelled("ruling", grounds)}.")
      }
    }
  }
}

// Reads back each refusal that `why v` traces, as its follower, the bird ahead and the citation.
fn traced_by(answer: Str, flock: Flock) -> List<(GooseId, GooseId, Text)> {
  var traced = List<(GooseId, GooseId, Text)>()
  for entry in answer.split_text(" - ")[1..].map(rest => rest.cut('.').0) {
    bird = flock.find(entry.cut(' ').0) else panic("an entry begins with a name")
    for other, goose in flock.geese {
      if entry.contains(" won't follow {goose.name}:") {
        traced.push((bird, other, entry.cut_text(", under ").1 else ""))
      } else if entry.cut_text(" {goose.name} (").1 is some(rest) {
        traced.push((other, bird, rest.cut(')').0))
      }
    }
  }

  traced
}

// Works out each refusal and the rulings behind it from the verdicts, without the game's ledger.
fn refusals_on_record(game: Game) -> List<(GooseId, GooseId, List<RulingId>)> {
  var refusals = List<(GooseId, GooseId, List<RulingId>)>()
  for follower in game.flock.residents() {
    for ahead in game.flock.residents() {
      var weight = 0, rulings = List<RulingId>()
      for case in game.court.cases {
        verdict = case.verdicts.last() else continue
        if case.winner(verdict) != ahead { continue }
        grudge = verdict.grudges.first_where(held => held.holder == follower) else continue
        weight += grudge.weight
        rulings += verdict.decision.grounds
      }

      if weight >= 2 { refusals.push((follower, ahead, rulings)) }
    }
  }

  refusals
}

fn check_why_v(game: Game) {
  answer = said((edit page) => explain_v(edit page, game))
  flight = game.flight()
  is_displaced = game.leader is some(named) and flight.v[0] != named
  expect answer.contains("can't lead today") == is_displaced
  if flight.left_behind.is_empty() and not is_displaced {
    expect answer.ends_with("Everyone can bear the bird ahead.")
    return
  }

  traced = traced_by(answer, game.flock)
  known = Set.of(traced.map(((follower, ahead, _)) => (follower, ahead)))
  expect formation.largest_v(game.flock.residents(), known).size == flight.v.size

  real = refusals_on_record(game)
  expect traced.sorted()
    == real.map(((follower, ahead, rulings)) => (follower, ahead, spelled("ruling", rulings)))

  for id in 0..game.court.book.rulings.size {
    is_named = real.any(((_, _, rulings)) => rulings.has(id))
    expect answer.count("Ruling {id + 1}: the") == if is_named { 1 } else { 0 }
  }

  for goose in game.flock.geese { expect answer.count("- {goose.name} won't be followed") <= 1 }

  report = said((edit page) => reports.show_season(edit page, game))
  expect shunned_in(answer) == shunned_in(report)
}

fn shunned_in(text: Str) -> Str? { (try text.cut_text("Nobody will follow ").1).cut('.').0 }

test "in any season, what why v traces is real, and enough to rule out a larger V" (seed: u16) {
  set_time_limit(120s)
  var game = Game(seed), whim = random.new(seed)
  while not game.is_over and game.date.year <= 10 {
    check_why_v(game)  // A case may be at the bench.
    helpers.judge_by_whim(edit game, edit whim)
    check_why_v(game)
    game.next_season()
  }

  check_why_v(game)
}

test "whoever is named, why v says if he can't lead, and traces that to my rulings" (seed: u16) {
  set_time_limit(120s)
  var game = Game(seed), whim = random.new(seed)
  while not game.is_over and game.date.year <= 10 {
    helpers.judge_by_whim(edit game, edit whim)
    game.name_leader(whim.choice(game.flock.residents()))
    check_why_v(game)
    game.next_season()
  }
}

test "a bird who keeps her husband is said to have lost only the case" {
  var player = play(658, "1, 1, overturn 1 2, yes, 3, 1")
  grudge = "was married to Winifred, who lost the case over Pickle (a husband)."
  expect player.reply("why 3").contains("Pickle {grudge}")
  expect player.reply("why pickle").contains("Case 3, under ruling 4: he {grudge}")
  expect player.reply("why 4").count("Beryl lost the case over Pickle (a husband).") == 2
  expect player.reply("why winifred")
    .contains("Winifred has been married to Pickle since the first hearing of case 4,")
}

// Returns what the text says after each "lost" or "lose" that tells of a grudge.
fn losses_in(text: Str) -> List<Text> {
  told = text.replace("lost last time", "").replace(" lose ", "|").replace(" lost ", "|")
  told.replace("a|glove", "a lost glove")
    .split_text("|")[1..]
    .map(rest => "{rest.cut('.').0.cut_text(" despite ").0}")
}

// A verdict can take a thing from its loser, but only the register knows if it took a mate.
fn loss_in(game: Game, id: CaseId) -> Text {
  match game.court.cases[id].quarrel.subject {
    :thing(thing) => thing.title
    :spouse(prize) =>
      "the case over {game.flock.name(prize)} (a {game.flock.geese[prize].sex.spouse})"
  }
}

test "wherever a grudge is told, and whoever holds it, what was lost is a thing or a case" (
  seed: u16,
) {
  set_time_limit(120s)
  game = helpers.eventful_game(seed)
  for id, case in game.court.cases {
    held = case.verdicts.flat_map(verdict => verdict.grudges)
    expect losses_in(said((edit page) => explain_case(edit page, game, id)))
      == held.map(_ => loss_in(game, id))
  }

  ledger = game.ledger()
  residents = game.flock.residents()
  for holder in residents {
    held = residents.flat_map(other => ledger.between(holder, other))
    expect losses_in(said((edit page) => explain_goose(edit page, game, holder)))
      == held.map(entry => loss_in(game, entry.case))

    for other in residents.filter(id => id < holder) {
      feud = ledger.between(holder, other) + ledger.between(other, holder)
      expect losses_in(said((edit page) => explain_pair(edit page, game, holder, other)))
        == feud.map(entry => loss_in(game, entry.case))
    }
  }
}
