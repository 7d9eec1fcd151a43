import ./helpers
import ./players { Player, doomed_player, play }

// Plays until there's a case at the bench in which a reason is barred.
fn player_with_a_bar() -> Player {
  var player = Player(1)
  loop {
    if player.game().case_at_bench() is some(id) {
      if player.game().choices(id).size
          < player.game().court.cases[id].quarrel.facts.by_reason.size {
        return player
      }

      _ = player.enter("1")
    } else {
      player.game().next_season()
    }
  }
}

test "a ruling can be given by number or in words" {
  var by_number = Player(1), in_words = Player(1)
  reason = by_number.game().choices(0)[0].reason
  expect by_number.reply("1") == in_words.reply(reason.name)
  expect by_number.game().court.book.rulings[0].reason == reason
}

test "a ruling that doesn't fit the case is refused, and changes nothing" {
  var player = Player(1)
  for line in ["0", "-1", "99", "-9223372036854775808"] {
    expect player.reply(line).starts_with("No choice has that number.")
  }

  expect player.reply("goslings").starts_with("That reason favors neither party.")
  expect player.reply("pickle older").starts_with("That reason favors Maud.")
  expect player.reply("next").starts_with("The parties are still waiting.")
  expect player.game().court.book.rulings.is_empty() and player.game().case_at_bench() == 0
}

test "each number gives the reason that's shown beside it, and a barred reason is refused" {
  var player = player_with_a_bar()
  id = player.game().case_at_bench() else panic("there's a case")
  shown = player.enter("look").lines.map(line => line.words().map(word => "{word}"))
  book = copy player.game().court.book
  for reason, fact in player.game().court.cases[id].quarrel.facts.by_reason {
    row = shown.first_where(words => words.get(1) == reason.name) else panic("it isn't shown")
    var in_words = copy player, by_number = copy player
    reply = in_words.reply(reason.name)
    if row[0] == "-" {
      expect reply.starts_with("That reason is barred here") and in_words.game().court.book == book
    } else {
      expect by_number.reply(row[0]) == reply
      decision = by_number.game().court.cases[id].verdicts.last()?.decision
      expect decision?.reason == reason and decision?.winner == fact.side
    }
  }
}

test "overturn strikes out every ruling that it names, by number or by reason, and no other" {
  played = play(1403, "1, 1, 1")
  expect played.game().court.book.rulings.map(ruling => ruling.reason) == [:older, :turn, :turn]

  outcomes: List<(Text, List<RulingId>)> = [
    ("overturn 2", [0, 2]),
    ("overturn 3 1", [1]),
    ("overturn 3 3", [0, 1]),
    ("overturn turn", [0]),
    ("overturn 1 4", [0, 1, 2]),
    ("overturn 0", [0, 1, 2]),
    ("overturn", [0, 1, 2]),
  ]

  for (line, left) in outcomes {
    var player = copy played
    _ = player.enter(line)
    _ = player.enter("yes")
    expect player.game().court.book.standing() == left
  }
}

test "the flock flies only in autumn, and the player is told the score" {
  var player = play(1403, "1, 1, 1")
  expect player.reply("fly").starts_with("The flock flies at the end of autumn.")

  var flights = 0
  while not player.game().is_over {
    helpers.rule_through_season(edit player.game())
    is_whole = player.game().flight().left_behind.is_empty()
    expect player.reply("look").contains("everyone could go") == is_whole

    is_autumn = player.game().date.season is :autumn
    reply = player.reply(if is_autumn { "fly" } else { "next" })
    if is_autumn and is_whole { flights += 1 }
    expect reply.contains("You have got everyone south for {flights} year")
      == (is_autumn and is_whole)
    expect reply.contains("THE END. You got everyone south for {flights} year")
      == (is_autumn and not is_whole)
  }

  expect flights > 0
}

test "only fly leaves a bird behind, and then the game is over" {
  var player = doomed_player()
  expect not player.game().is_over
  expect player.reply("fly").contains("Left behind:") and player.game().is_over
  expect player.reply("next").starts_with("The flock has gone.")
  expect player.reply("overturn 1").starts_with("It is too late.")
  expect player.reply("counsel").starts_with("It is too late.")
  expect player.reply("moot 1").starts_with("It is too late.") and not player.game().is_moot
  expect player.reply("1").starts_with("No case is before the court.")
}
