import ./helpers
import ./players { Move, Player, Word, play }

// These two let other modules' tests see inside a session.
pub fn game_of(session: Session) -> edit Game { session.game }

pub fn has_proposal(session: Session) -> Bool { not session.to_overturn.is_empty() }

test "a ruling is overturned only if the very next line is yes" {
  var player = Player(1)
  case = player.game().court.cases[0]
  loser = copy player.game().flock.name(case.quarrel.respondent)
  reason = player.game().choices(0)[0].reason.name
  _ = player.enter("1")
  for answer in ["no", "look", "", "honk"] {
    expect player.reply("overturn 1").contains("{loser} (case")
    _ = player.enter(answer)
    expect player.reply("yes").starts_with("The law stands as it is.")
    expect player.game().court.book.rulings[0].is_standing
  }

  _ = player.enter("overturn {reason}")
  expect player.reply("yes").contains("REHEARING of case 1:")
  expect player.reply("overturn 1").starts_with("There is no standing ruling 1.")
  expect player.reply("overturn eggs").starts_with("Name a standing ruling.")
  expect player.reply("1").contains("RULING 2:")
}

test "n declines to overturn, and is short for next only when nothing has been asked" {
  var player = play(11, "eggs, 1")
  expect player.reply("overturn 1").ends_with("Type yes or no.")
  expect player.reply("n").starts_with("The law stands as it is.")
  expect player.game().date.season is :spring

  expect player.reply("n").contains("SUMMER OF YEAR 1")
}

test "an answer that's cut short is never taken for another command" (seed: u16, seasons: u8) {
  var player = Player(seed)
  helpers.rule_through_season(edit player.game())
  for _ in 0..seasons % 3 {
    _ = player.enter("next")
    helpers.rule_through_season(edit player.game())
  }

  expect player.reply("overturn 1").ends_with("Type yes or no.")
  for answer in ["yes", "no", "YES", "No"] {
    var in_full = copy player
    meant = in_full.reply(answer)
    for size in 1..=answer.size {
      for stop in ["", "."] {
        var in_short = copy player
        reply = in_short.reply("{answer.first_bytes(size)}{stop}")
        expect reply == meant or (size > 1 and reply.starts_with("The clerk didn't follow that."))
      }
    }
  }
}

test "any moves, early or late in a game, get an answer that fits the terminal and ends in a prompt" (
  seed: u8,
  seasons_first: u8,
  moves: List<Move>,
) {
  set_time_limit(120s)
  var player = Player(seed)
  for _ in 0..seasons_first % 20 {
    helpers.rule_through_season(edit player.game())
    if not player.game().is_over { player.game().next_season() }
  }

  for move in moves {
    for line in player.lines_for(move) {
      page = player.enter(line)
      expect page.lines.all(row => row.size < 80 and not row.contains("\n"))
      expect page.lines.last() is some(last) and last.starts_with("> ")
    }
  }
}

test "any text gets an answer" (line: Text) {
  var session = Session(1)
  expect not session.respond(line).lines.is_empty()
}

test "an inquiry doesn't change what chance brings" (seed: u8, word: Word) {
  var quiet = Player(seed), curious = Player(seed)
  for line in "1 1 1 next ".repeat(4).words() {
    _ = curious.enter(word.line)
    expect quiet.enter(line) == curious.enter(line)
  }
}
