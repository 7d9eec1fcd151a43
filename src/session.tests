import random
import ./helpers
import ./players {
  Move, Player, Word, doomed_player, losing_autumn, moot_is_done, play, player_under_way, prompt_of,
  road_to_losing_autumn,
}

// These two let other modules' tests see inside a session.
pub fn game_of(session: Session) -> edit Game { session.game }

pub fn has_proposal(session: Session) -> Bool { not session.to_overturn.is_empty() }

test "a ruling can be given by number or in words" {
  var by_number = Player(1), in_words = Player(1)
  reason = by_number.game().choices(0)[0].reason
  expect by_number.reply("1") == in_words.reply(reason.name)
  expect by_number.game().court.book.rulings[0].reason == reason
}

test "a ruling that doesn't fit the case is refused, and changes nothing" {
  var player = Player(1)
  for line in ["0", "-1", "99", "-9223372036854775808"] {
    expect player.reply(line).starts_with("No choice has that number.")
  }

  expect player.reply("goslings").starts_with("That reason favors neither party.")
  expect player.reply("pickle older").starts_with("That reason favors Maud.")
  expect player.reply("next").starts_with("The parties are still waiting.")
  expect player.game().court.book.rulings.is_empty() and player.game().case_at_bench() == 0
}

// Plays until there's a case at the bench in which a reason is barred.
fn player_with_a_bar() -> Player {
  var player = Player(1)
  loop {
    if player.game().case_at_bench() is some(id) {
      if player.game().choices(id).size
          < player.game().court.cases[id].quarrel.facts.by_reason.size {
        return player
      }

      _ = player.enter("1")
    } else {
      player.game().next_season()
    }
  }
}

test "each number gives the reason that's shown beside it, and a barred reason is refused" {
  var player = player_with_a_bar()
  id = player.game().case_at_bench() else panic("there's a case")
  shown = player.enter("look").lines.map(line => line.words().map(word => "{word}"))
  book = copy player.game().court.book
  for reason, fact in player.game().court.cases[id].quarrel.facts.by_reason {
    row = shown.first_where(words => words.get(1) == reason.name) else panic("it isn't shown")
    var in_words = copy player, by_number = copy player
    reply = in_words.reply(reason.name)
    if row[0] == "-" {
      expect reply.starts_with("That reason is barred here") and in_words.game().court.book == book
    } else {
      expect by_number.reply(row[0]) == reply
      decision = by_number.game().court.cases[id].verdicts.last()?.decision
      expect decision?.reason == reason and decision?.winner == fact.side
    }
  }
}

test "overturn strikes out every ruling that it names, by number or by reason, and no other" {
  played = play(1403, "1, 1, 1")
  expect played.game().court.book.rulings.map(ruling => ruling.reason) == [:older, :turn, :turn]

  outcomes: List<(Text, List<RulingId>)> = [
    ("overturn 2", [0, 2]),
    ("overturn 3 1", [1]),
    ("overturn 3 3", [0, 1]),
    ("overturn turn", [0]),
    ("overturn 1 4", [0, 1, 2]),
    ("overturn 0", [0, 1, 2]),
    ("overturn", [0, 1, 2]),
  ]

  for (line, left) in outcomes {
    var player = copy played
    _ = player.enter(line)
    _ = player.enter("yes")
    expect player.game().court.book.standing() == left
  }
}

test "the flock flies only in autumn, and the player is told the score" {
  var player = play(1403, "1, 1, 1")
  expect player.reply("fly").starts_with("The flock flies at the end of autumn.")

  var flights = 0
  while not player.game().is_over {
    helpers.rule_through_season(edit player.game())
    is_whole = player.game().flight().left_behind.is_empty()
    expect player.reply("look").contains("everyone could go") == is_whole

    is_autumn = player.game().date.season is :autumn
    reply = player.reply(if is_autumn { "fly" } else { "next" })
    if is_autumn and is_whole { flights += 1 }
    expect reply.contains("You have got everyone south for {flights} year")
      == (is_autumn and is_whole)
    expect reply.contains("THE END. You got everyone south for {flights} year")
      == (is_autumn and not is_whole)
  }

  expect flights > 0
}

test "only fly leaves a bird behind, and then the game is over" {
  var player = doomed_player()
  expect not player.game().is_over
  expect player.reply("fly").contains("Left behind:") and player.game().is_over
  expect player.reply("next").starts_with("The flock has gone.")
  expect player.reply("overturn 1").starts_with("It is too late.")
  expect player.reply("counsel").starts_with("It is too late.")
  expect player.reply("moot 1").starts_with("It is too late.") and not player.game().is_moot
  expect player.reply("1").starts_with("No case is before the court.")
}

test "a ruling is overturned only if the very next line is yes" {
  var player = Player(1)
  case = player.game().court.cases[0]
  loser = copy player.game().flock.name(case.quarrel.respondent)
  reason = player.game().choices(0)[0].reason.name
  _ = player.enter("1")
  for answer in ["no", "look", "", "honk"] {
    expect player.reply("overturn 1").contains("{loser} (case")
    _ = player.enter(answer)
    expect player.reply("yes").starts_with("The law stands as it is.")
    expect player.game().court.book.rulings[0].is_standing
  }

  _ = player.enter("overturn {reason}")
  expect player.reply("yes").contains("REHEARING of case 1:")
  expect player.reply("overturn 1").starts_with("There is no standing ruling 1.")
  expect player.reply("overturn eggs").starts_with("Name a standing ruling.")
  expect player.reply("1").contains("RULING 2:")
}

test "n declines to overturn, and is short for next only when nothing has been asked" {
  var player = play(11, "eggs, 1")
  expect player.reply("overturn 1").ends_with("Type yes or no.")
  expect player.reply("n").starts_with("The law stands as it is.")
  expect player.game().date.season is :spring

  expect player.reply("n").contains("SUMMER OF YEAR 1")
}

test "an answer that's cut short is never taken for another command" (seed: u16, seasons: u8) {
  var player = Player(seed)
  helpers.rule_through_season(edit player.game())
  for _ in 0..seasons % 3 {
    _ = player.enter("next")
    helpers.rule_through_season(edit player.game())
  }

  expect player.reply("overturn 1").ends_with("Type yes or no.")
  for answer in ["yes", "no", "YES", "No"] {
    var in_full = copy player
    meant = in_full.reply(answer)
    for size in 1..=answer.size {
      for stop in ["", "."] {
        var in_short = copy player
        reply = in_short.reply("{answer.first_bytes(size)}{stop}")
        expect reply == meant or (size > 1 and reply.starts_with("The clerk didn't follow that."))
      }
    }
  }
}

test "a bare why explains the latest verdict, or the V once the game is over" {
  var player = Player(1)
  expect player.reply("why").starts_with("Case 1: Maud v. Pickle")
  for line in ["why 0", "why case 99"] { expect player.reply(line).starts_with("There is no case") }

  expect player.reply("why ruling 1").starts_with("There is no ruling 1.")

  _ = player.enter("older")
  latest = player.game().case_at_bench() else player.game().court.cases.size
  expect player.reply("why").starts_with("Case {latest}:")

  var doomed = doomed_player()
  _ = doomed.enter("fly")
  expect doomed.reply("why").contains("That leaves out")
}

test "any moves, early or late in a game, get an answer that fits the terminal and ends in a prompt" (
  seed: u8,
  seasons_first: u8,
  moves: List<Move>,
) {
  set_time_limit(120s)
  var player = Player(seed)
  for _ in 0..seasons_first % 20 {
    helpers.rule_through_season(edit player.game())
    if not player.game().is_over { player.game().next_season() }
  }

  for move in moves {
    for line in player.lines_for(move) {
      page = player.enter(line)
      expect page.lines.all(row => row.size < 80 and not row.contains("\n"))
      expect page.lines.last() is some(last) and last.starts_with("> ")
    }
  }
}

test "any text gets an answer" (line: Text) {
  var session = Session(1)
  expect not session.respond(line).lines.is_empty()
}

test "asking questions doesn't change what chance brings" (seed: u8, word: Word) {
  var quiet = Player(seed), curious = Player(seed)
  for line in "1 1 1 next ".repeat(4).words() {
    _ = curious.enter(word.line)
    expect quiet.enter(line) == curious.enter(line)
  }
}

test "laws doesn't blame a ruling for the grudges of a rehearing that went against it" {
  var player = play(80, "older, louder, older, next")
  for line in ["overturn 3", "yes"] { _ = player.enter(line) }
  expect player.reply("witness")
    .contains("RULING 4: the bird with a witness prevails, even against 'older'.")

  // Case 6 was first lost by rulings 1 and 3. Its two grudges are now ruling 4's alone.
  laws = player.reply("laws")
  expect laws.contains("1 the older bird prevails (6 cases, grudges 19)")
  expect laws.contains("even against 'older' (1 case, grudges 2)")
}

test "why v traces the refusals among the birds who can go, after those of the bird left out" {
  var player = Player(768)
  answer = player.reply("older, louder, next, heavier, next, fly, heavier, why v")
  expect answer.contains("That leaves out Clive. - Maud won't follow Clive: cases 14, 21, 22, 24")
  expect answer.count(" won't follow ") == 8

  expect answer.contains(
    [
      "- Winifred won't follow Clive: cases 3 and 14, under ruling 2.",
      "Among the rest:",
      "- Maud won't be followed by Pickle (ruling 1), Agnes (ruling 1), Hector (ruling 1), Beryl (ruling 1) and Winifred (ruling 1).",
      "- Pickle won't be followed by Maud (rulings 2, 3 and 4), Agnes (rulings 2 and 3), Hector (rulings 2, 3 and 4), Beryl (rulings 2 and 3) and Winifred (ruling 2).",
      "- Hector won't be followed by Maud (rulings 1 and 2), Agnes (ruling 1), Beryl (ruling 1) and Winifred (ruling 1).",
      "Nobody will follow Maud and Pickle. A V has two tips for such birds.",
      "In your own words:",
    ].join(" ")
  )

  for number in 1..=4 { expect answer.count("Ruling {number}: the") == 1 }
}

test "the autumn prompt warns that flying would end the game, until an overturning saves it" {
  var player = Player(5408)
  reply = player.reply(road_to_losing_autumn)
  warning = "> Flying would leave Beryl behind and end the game. > Try counsel, overturn or why v."
  expect reply.ends_with(warning) and player.reply("laws").ends_with(warning)
  expect player.reply("next").starts_with("That would leave a bird behind")

  var reckless = copy player
  expect reckless.reply("fly").contains("Left behind: Beryl") and reckless.game().is_over

  expect player.reply("overturn 3").ends_with("Type yes or no.")
  expect player.reply("yes").ends_with("> The flock is ready to leave. Type fly, or help.")
}

test "no prompt invites a move that ends the game, and a warning names just who would be left" (
  seed: u16,
  word: Word,
) {
  set_time_limit(120s)
  var player = Player(seed), whim = random.new(seed)
  while not player.game().is_over and player.game().date.year <= 10 {
    helpers.judge_by_whim(edit player.game(), edit whim)
    page = player.enter(word.line)
    expect page.lines.last() is some(last) and last.starts_with("> ")

    prompt = prompt_of(page)
    flock = copy player.game().flock
    is_autumn = player.game().date.season is :autumn
    reply = player.reply(if is_autumn { "fly" } else { "next" })
    is_fatal = player.game().is_over
    expect (prompt == "The flock is ready to leave. Type fly, or help.")
      == (is_autumn and not is_fatal)
    for advice in ["end the game", "counsel", "overturn", "why v"] {
      expect prompt.contains(advice) == is_fatal
    }

    expect page.lines.any(line => line.starts_with("> ") and line.contains("why v")) == is_fatal

    left = (reply.cut_text("Left behind: ").1 else "").cut_text(", facing").0
    for goose in flock.geese {
      expect prompt.contains(goose.name) == left.contains(goose.name)
    }
  }
}

test "help teaches moots and counsel" {
  var player = Player(1)
  lines = player.enter("help").lines
  for command in ["moot 3", "adopt", "drop", "counsel"] {
    expect lines.any(line => line.starts_with("  {command} "))
  }
}

test "help teaches lead" {
  var player = Player(1)
  lines = player.enter("help").lines
  for command in ["  lead clive ", "  lead  ", "lead nobody"] {
    expect lines.any(line => line.contains(command))
  }
}

test "a bird who keeps her husband is said to have lost only the case" {
  var player = play(658, "1, 1, overturn 1 2, yes, 3, 1")
  grudge = "was married to Winifred, who lost the case over Pickle (a husband)."
  expect player.reply("why 3").contains("Pickle {grudge}")
  expect player.reply("why pickle").contains("Case 3, under ruling 4: he {grudge}")
  expect player.reply("why 4").count("Beryl lost the case over Pickle (a husband).") == 2
  expect player.reply("why winifred")
    .contains("Winifred has been married to Pickle since the first hearing of case 4,")
}

// Ruling 15 has just put 'goslings' above 'upset', which ruling 12 had put the other way.
fn broken_circle() -> Player {
  play(
    872,
    "first, upset, older, next, next, first, next, louder, next, eggs, turn, upset, turn, next, goslings, turn, upset, next, goslings, turn, next, goslings",
  )
}

test "a ranking that was reversed is marked, for as long as it doesn't hold" {
  var player = broken_circle()
  marked = "even against 'louder' and 'goslings' [no longer holds against 'goslings', because of ruling 15]"
  for line in ["laws", "why goslings", "why upset", "why ruling 12", "why 29", "overturn 12"] {
    reply = player.reply(line)
    expect reply.contains(marked) and reply.count("no longer holds") == 1
  }

  expect not player.reply("no, moot 15, laws").contains("no longer holds")
  expect player.reply("drop, laws").contains(marked)

  fallen = player.reply("overturn 12, yes, why ruling 12")
  expect fallen.contains("since overturned") and not fallen.contains("no longer holds")
}

test "the report counts a reheard case once under each ruling that settled it" {
  var in_winter = Player(392)
  winter = in_winter.reply(
    "older, louder, next, heavier, next, heavier, next, louder, overturn 2, yes, overturn 4, yes, heavier, overturn 6, yes, heavier"
  )

  // Case 16 is under both ruling 2 and ruling 5.
  for line in [
    "Ruling 1 ('older') settled 2 cases:",
    "Ruling 2 ('louder') settled 1 case:",
    "Ruling 3 ('heavier') settled 3 cases:",
    "Ruling 5 ('louder') settled 5 cases:",
    "Beryl lost 10 times",
  ] {
    expect winter.contains(line)
  }

  var in_spring = Player(456)
  spring = in_spring.reply("eggs, louder, bitten, louder, overturn 1 4, yes, older, heavier")
  for line in [
    "Ruling 1 ('eggs') settled 2 cases:",
    "Ruling 2 ('louder') settled 2 cases:",
    "Ruling 5 ('older') settled 1 case:",
  ] {
    expect spring.contains(line)
  }
}

const forecast_limit = "These figures hold only until you make a new ruling."

test "the forecast says how long it holds, and more cases may come back than it gave" {
  var player = Player(526)
  queue = player.reply("eggs, louder, overturn 1")
  expect queue.contains("would reverse 2, uphold 1 and send 1 back to you. {forecast_limit}")
  expect queue.contains("To see the whole outcome, type: moot 1 >")

  for at, line in ["yes", "older", "witness"] {
    expect player.reply(line).contains("REHEARING of case {at + 1}:")
  }

  expect not player.reply("older").contains("REHEARING")
}

test "every forecast gives its limit, holds until I rule, and points to a moot of the same rulings" (
  seed: u16,
) {
  set_time_limit(120s)
  var whim = random.new(seed), player = player_under_way(seed, edit whim)
  rulings = whim.sample(player.game().court.book.standing(), 1 + whim.below(3))
  queue = player.reply("overturn {rulings.map(id => "{id + 1}").join(" ")}")
  (forecast, some(rest)) = (queue.cut_text("Your other laws").1 else "").cut_text(
    forecast_limit
  ) else {
    panic("the forecast doesn't give its limit")
  }

  [reversed, upheld, returned] = forecast.words()
      .filter_map(word => word.trim_chars(",").to_int()) else {
    panic("a forecast has three figures")
  }

  before = copy player.game()
  var tried = copy player
  _ = tried.enter((rest.cut_text("To see the whole outcome, type:").1 else "").cut('>').0)
  _ = player.enter("yes")
  expect tried.game().is_moot and tried.game().court.book == player.game().court.book

  // The court has now got as far as it can without a new ruling.
  queued = statutes.cases_lost_by(before, rulings)
  reheard = queued.filter(id => not player.game().court.cases[id].is_waiting)
  changed = reheard.count(id => {
    player.game().court.cases[id].verdicts.last()?.decision.winner
      != before.court.cases[id].verdicts.last()?.decision.winner
  })

  expect reversed + upheld + returned == queued.size
  expect changed <= reversed and reheard.size - changed <= upheld
  if player.game().case_at_bench() is some(id) and queued.has(id) { expect returned > 0 }
}
