// A line with a question mark is never an order.
import random
import ./players { Move, Player, losing_autumn, moot_is_done, play, player_under_way }
import ./session { has_proposal }

const nothing_done = "The clerk has done nothing. Leave off the question mark if you mean it."

// Returns what the player can see of the game, without disturbing it.
fn Player.view(self) -> List<Text> {
  var twin = copy self
  ["laws", "look", "lead"].map(line => twin.reply(line))
}

test "at the autumn warning, fly with a question mark doesn't end the game" {
  var player = losing_autumn()
  warning = "> Flying would leave Beryl behind and end the game. > Try counsel, overturn or why v."
  expect player.reply("fly?") == "{nothing_done} {warning}"
  for line in ["why v", "counsel"] { expect player.reply("{line}?") == player.reply(line) }

  expect player.reply("fly").contains("THE END. You got everyone south for 1 year,")
}

test "a question doesn't rule, name a leader or quit" {
  var player = Player(11)
  prompt = "> Your ruling in case 1? Type a number, or help."
  for line in ["older?", "2?", "maud eggs?", "lead clive?", "quit?", "q?", "maud? eggs", "?1"] {
    expect player.reply(line) == "{nothing_done} {prompt}"
    expect player.reply("laws").starts_with("There are no laws.")
    expect player.reply("lead?") == "Nobody is named to lead the V. {prompt}"
  }
}

test "a question doesn't go on or confirm an overturning, and it withdraws a proposal" {
  var player = play(11, "eggs, 1")
  declined = "{nothing_done} > The court is in recess. Type next for summer, or help."
  expect player.reply("next?") == declined

  for line in ["yes?", "next?"] {
    queue = player.reply("overturn 1?")
    expect queue.contains("A queue is forming") and queue.ends_with("Type yes or no.")
    expect player.reply(line) == declined
    expect player.reply("yes").starts_with("The law stands as it is.")
    expect player.game().court.book.standing() == [0, 1]
  }

  expect player.reply("overturn 1?, yes").starts_with("OVERTURNED: ruling 1.")
}

test "a question doesn't open, add to, adopt or drop a moot" {
  var player = Player(11)
  reply = player.reply("eggs, 1, moot 2?")
  expect reply.starts_with(nothing_done) and not player.game().is_moot

  outcome = player.reply("moot 2, 1, look")
  for line in ["overturn 1?", "moot 1?", "adopt?", "drop?"] {
    expect player.reply(line) == "{nothing_done} {moot_is_done}"
    expect player.reply("look") == outcome and player.game().court.book.standing() == [0, 2]
  }
}

test "a question that would have changed nothing gets its usual answer" {
  var player = Player(11)
  prompt = "> Your ruling in case 1? Type a number, or help."
  expect player.reply("fly?") == "The parties are still waiting. {prompt}"
  for line in ["drop?", "adopt?"] { expect player.reply(line) == "No moot is open. {prompt}" }

  expect player.reply("lead clive, lead clive?") == "Clive is named to lead the V. {prompt}"
  expect player.reply("lead nobody?") == "{nothing_done} {prompt}"
  expect player.reply("eggs, 1, fly?").starts_with("The flock flies at the end of autumn. >")
}

test "once the game is over, a question is too late as well" {
  var player = losing_autumn()
  expect player.reply("fly").contains(
    "THE END. You got everyone south for 1 year, on 7 rulings. You will be remembered, as geese remember everything."
  )
  for line in ["lead clive?", "counsel?"] {
    expect player.reply(line).starts_with("It is too late. The flock has gone. >")
  }
}

test "a question mark stops just the lines that would have done something, and leaves no trace" (
  seed: u16,
  moves: List<Move>,
) {
  set_time_limit(120s)
  var whim = random.new(seed), curious = player_under_way(seed, edit whim), plain = copy curious
  for line in moves.flat_map(move => curious.lines_for(move)) + ["quit"] {
    var asking = copy curious
    asked = asking.reply("{line}?")
    before = plain.view()
    ordered = plain.reply(line)
    if plain.view() == before {
      expect asked == ordered
    } else {
      expect asked.starts_with("{nothing_done} > ")
    }

    // The game goes on from the question, unless that has withdrawn a proposal.
    if not has_proposal(curious.session) { curious = asking }
    expect curious.reply(line) == ordered
  }
}
