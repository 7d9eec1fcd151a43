import ./helpers
import ./players { Move, Player, Word, doomed_player, play }

// These two let other modules' tests see inside a session.
pub fn game_of(session: Session) -> edit Game { session.game }

pub fn has_proposal(session: Session) -> Bool { not session.to_overturn.is_empty() }

test "a ruling can be given by number or in words" {
  var by_number = Player(1), in_words = Player(1)
  reason = by_number.game().choices(0)[0].reason
  expect by_number.reply("1") == in_words.reply(reason.name)
  expect by_number.game().court.book.rulings[0].reason == reason
}

test "a ruling that doesn't fit the case is refused, and changes nothing" {
  var player = Player(1)
  for line in ["0", "-1", "99", "-9223372036854775808"] {
    expect player.reply(line).starts_with("No choice has that number.")
  }

  expect player.reply("goslings").starts_with("That reason favors neither party.")
  expect player.reply("pickle older").starts_with("That reason favors Maud.")
  expect player.reply("next").starts_with("The parties are still waiting.")
  expect player.game().court.book.rulings.is_empty() and player.game().case_at_bench() == 0
}

// Plays until there's a case at the bench in which a reason is barred.
fn player_with_a_bar() -> Player {
  var player = Player(1)
  loop {
    if player.game().case_at_bench() is some(id) {
      if player.game().choices(id).size
          < player.game().court.cases[id].quarrel.facts.by_reason.size {
        return player
      }

      _ = player.enter("1")
    } else {
      player.game().next_season()
    }
  }
}

test "each number gives the reason that's shown beside it, and a barred reason is refused" {
  var player = player_with_a_bar()
  id = player.game().case_at_bench() else panic("there's a case")
  shown = player.enter("look").lines.map(line => line.words().map(word => "{word}"))
  book = copy player.game().court.book
  for reason, fact in player.game().court.cases[id].quarrel.facts.by_reason {
    row = shown.first_where(words => words.get(1) == reason.name) else panic("it isn't shown")
    var in_words = copy player, by_number = copy player
    reply = in_words.reply(reason.name)
    if row[0] == "-" {
      expect reply.starts_with("That reason is barred here") and in_words.game().court.book == book
    } else {
      expect by_number.reply(row[0]) == reply
      decision = by_number.game().court.cases[id].verdicts.last()?.decision
      expect decision?.reason == reason and decision?.winner == fact.side
    }
  }
}

test "overturn strikes out every ruling that it names, by number or by reason, and no other" {
  played = play(1403, "1, 1, 1")
  expect played.game().court.book.rulings.map(ruling => ruling.reason) == [:older, :turn, :turn]

  outcomes: List<(Text, List<RulingId>)> = [
    ("overturn 2", [0, 2]),
    ("overturn 3 1", [1]),
    ("overturn 3 3", [0, 1]),
    ("overturn turn", [0]),
    ("overturn 1 4", [0, 1, 2]),
    ("overturn 0", [0, 1, 2]),
    ("overturn", [0, 1, 2]),
  ]

  for (line, left) in outcomes {
    var player = copy played
    _ = player.enter(line)
    _ = player.enter("yes")
    expect player.game().court.book.standing() == left
  }
}

test "the flock flies only in autumn, and the player is told the score" {
  var player = play(1403, "1, 1, 1")
  expect player.reply("fly").starts_with("The flock flies at the end of autumn.")

  var flights = 0
  while not player.game().is_over {
    helpers.rule_through_season(edit player.game())
    is_whole = player.game().flight().left_behind.is_empty()
    expect player.reply("look").contains("everyone could go") == is_whole

    is_autumn = player.game().date.season is :autumn
    reply = player.reply(if is_autumn { "fly" } else { "next" })
    if is_autumn and is_whole { flights += 1 }
    expect reply.contains("You have got everyone south for {flights} year")
      == (is_autumn and is_whole)
    expect reply.contains("THE END. You got everyone south for {flights} year")
      == (is_autumn and not is_whole)
  }

  expect flights > 0
}

test "only fly leaves a bird behind, and then the game is over" {
  var player = doomed_player()
  expect not player.game().is_over
  expect player.reply("fly").contains("Left behind:") and player.game().is_over
  expect player.reply("next").starts_with("The flock has gone.")
  expect player.reply("overturn 1").starts_with("It is too late.")
  expect player.reply("counsel").starts_with("It is too late.")
  expect player.reply("moot 1").starts_with("It is too late.") and not player.game().is_moot
  expect player.reply("1").starts_with("No case is before the court.")
}

test "a ruling is overturned only if the very next line is yes" {
  var player = Player(1)
  case = player.game().court.cases[0]
  loser = copy player.game().flock.name(case.quarrel.respondent)
  reason = player.game().choices(0)[0].reason.name
  _ = player.enter("1")
  for answer in ["no", "look", "", "honk"] {
    expect player.reply("overturn 1").contains("{loser} (case")
    _ = player.enter(answer)
    expect player.reply("yes").starts_with("The law stands as it is.")
    expect player.game().court.book.rulings[0].is_standing
  }

  _ = player.enter("overturn {reason}")
  expect player.reply("yes").contains("REHEARING of case 1:")
  expect player.reply("overturn 1").starts_with("There is no standing ruling 1.")
  expect player.reply("overturn eggs").starts_with("Name a standing ruling.")
  expect player.reply("1").contains("RULING 2:")
}

test "n declines to overturn, and is short for next only when nothing has been asked" {
  var player = play(11, "eggs, 1")
  expect player.reply("overturn 1").ends_with("Type yes or no.")
  expect player.reply("n").starts_with("The law stands as it is.")
  expect player.game().date.season is :spring

  expect player.reply("n").contains("SUMMER OF YEAR 1")
}

test "an answer that's cut short is never taken for another command" (seed: u16, seasons: u8) {
  var player = Player(seed)
  helpers.rule_through_season(edit player.game())
  for _ in 0..seasons % 3 {
    _ = player.enter("next")
    helpers.rule_through_season(edit player.game())
  }

  expect player.reply("overturn 1").ends_with("Type yes or no.")
  for answer in ["yes", "no", "YES", "No"] {
    var in_full = copy player
    meant = in_full.reply(answer)
    for size in 1..=answer.size {
      for stop in ["", "."] {
        var in_short = copy player
        reply = in_short.reply("{answer.first_bytes(size)}{stop}")
        expect reply == meant or (size > 1 and reply.starts_with("The clerk didn't follow that."))
      }
    }
  }
}

test "any moves, early or late in a game, get an answer that fits the terminal and ends in a prompt" (
  seed: u8,
  seasons_first: u8,
  moves: List<Move>,
) {
  set_time_limit(120s)
  var player = Player(seed)
  for _ in 0..seasons_first % 20 {
    helpers.rule_through_season(edit player.game())
    if not player.game().is_over { player.game().next_season() }
  }

  for move in moves {
    for line in player.lines_for(move) {
      page = player.enter(line)
      expect page.lines.all(row => row.size < 80 and not row.contains("\n"))
      expect page.lines.last() is some(last) and last.starts_with("> ")
    }
  }
}

test "any text gets an answer" (line: Text) {
  var session = Session(1)
  expect not session.respond(line).lines.is_empty()
}

test "asking questions doesn't change what chance brings" (seed: u8, word: Word) {
  var quiet = Player(seed), curious = Player(seed)
  for line in "1 1 1 next ".repeat(4).words() {
    _ = curious.enter(word.line)
    expect quiet.enter(line) == curious.enter(line)
  }
}
