import random
import ./players {
  Move, Player, expect_same_game, losing_autumn, moot_is_done, player_under_way, prompt_of,
}
import ./helpers

test "a moot shows what an overturning would do, and can be dropped or adopted" {
  var player = losing_autumn(), plain = losing_autumn()
  reply = player.reply("moot 3")
  outcome = [
    "THE MOOT, compared with the real pond",
    "1 refusal would end: Beryl would follow Norbert.",
    "1 refusal would begin: Maud wouldn't follow Hector.",
    "No mate would differ.",
    "If the flock flew today: Before: Beryl would be left behind.",
    "After: everyone could go, and nobody would be left.",
    moot_is_done,
  ].join(" ")

  expect reply.count("Rehearing of case") == 5 and reply.ends_with(outcome)
  expect not reply.contains("REPORT") and player.reply("look") == outcome
  for line in ["fly", "next", "n"] {
    expect player.reply(line)
      == "The season waits until the moot is adopted or dropped. {moot_is_done}"
  }

  expect not player.reply("laws").contains(" 3 the ")

  dropped = player.reply("drop")
  expect dropped.ends_with(plain.reply("look")) and dropped.contains("> Flying would leave Beryl")
  expect player.reply("laws").contains(" 3 the ")

  expect not player.reply("moot 3, adopt").contains("Rehearing")
  flight = player.reply("fly")
  expect flight == plain.reply("overturn 3, yes, fly") and flight.contains("WINTER OF YEAR 2")
}

test "a moot gives no case a first hearing, and the court takes it up once the moot is adopted" {
  var player = Player(5037)
  reply = player.reply("first, moot 1, older")
  expect player.game().court.cases.map(case => case.verdicts.size) == [2, 2, 2, 0]
  expect not reply.contains("ase 4")
  expect reply.contains(
    "3 refusals would end: Maud would follow Pickle and Winifred. Hector would follow Winifred. 3 refusals would begin: Pickle wouldn't follow Maud. Agnes wouldn't follow Maud. Winifred wouldn't follow Maud."
  )
  expect reply.contains(
    "Mates that would differ: Maud would be married to Hector, instead of single. Hector would be married to Maud, instead of married to Winifred. Winifred would be single, instead of married to Hector. If"
  )
  for line in ["1", "older"] {
    expect player.reply(line) == "No case is before the court. {moot_is_done}"
  }

  expect player.reply("why 5").starts_with("There is no case 5.")

  adopted = player.reply("adopt")
  expect adopted.contains(
    "Maud wins under ruling 2: she is older, by 3 years. Maud has left Hector, who is single"
  )
  expect adopted.contains("CASE 5: Agnes v. Beryl, over some pondweed")
  expect adopted.ends_with("> Your ruling in case 5? Type a number, or help.")
}

test "in a moot, overturn adds to it without asking, and can strike out a ruling made in it" {
  var player = Player(5037)
  reply = player.reply("first, moot 1, older, overturn 2")
  expect reply.ends_with("> This is a moot. Your ruling in case 1? Type a number, drop, or help.")
  expect player.reply("first").contains(
    "No refusal would end. 1 refusal would begin: Agnes wouldn't follow Maud. No mate would differ."
  )

  expect player.game().court.cases.map(case => case.verdicts.size) == [3, 3, 3, 0]
  expect player.reply("adopt").ends_with("> Your ruling in case 4? Type a number, or help.")
  expect player.reply("laws").starts_with("3 the ") and player.game().court.book.standing() == [2]
  expect player.reply("why 2").count(" found for ") == 3
}

test "a moot can be dropped while a rehearing is waiting, but not adopted" {
  var player = Player(1074)
  reply = player.reply("first, please, turn, moot 1 2 3, older")
  expect reply.contains("RULING 4:") and reply.contains("REHEARING of case 2:")
  expect player.reply("why").starts_with("Case 1:")
  expect player.reply("adopt")
    .starts_with("The moot can't be adopted while a rehearing is waiting.")
  expect player.reply("counsel").starts_with("The clerk gives no counsel while a rehearing")
  expect player.reply("look").starts_with("REHEARING of case 2:")

  _ = player.enter("drop")
  expect player.reply("why ruling 4").starts_with("There is no ruling 4.")
  expect player.reply("why 1").count(" found for ") == 1
  expect player.reply("why").starts_with("Case 5:")

  advice = player.reply("counsel")
  expect advice.contains("today: 0 birds left behind, 3 refusals. Ruling 3: the")
  expect advice.contains(
    "0 birds left behind, 2 refusals, 1 rehearing. The clerk chose 'older' in case 5. To try"
  )
  expect advice.count("If overturned") == 1
}

test "a moot that's refused opens none" {
  var player = Player(11)
  prompt = "> Your ruling in case 1? Type a number, or help."
  expect player.reply("moot 1") == "There is no standing ruling 1. {prompt}"
  for line in ["moot", "moot older"] {
    expect player.reply(line) == "Name a standing ruling. Type laws to see them. {prompt}"
  }

  for line in ["adopt", "drop"] { expect player.reply(line) == "No moot is open. {prompt}" }
}

test "a moot holds rehearings, and leaves a first hearing and the season's other quarrels until it's adopted" {
  var game = game_with(helpers.quarrel_of([:older], [:limp]))
  game.rule(Choice { winner: :claimant, reason: :older })
  game.court.file(helpers.quarrel_of([:eggs], [:limp]))
  game.agenda = [Thing.sandwich]
  expect game.case_at_bench() == 1 and not game.has_rehearing_waiting()

  game.open_moot()
  game.overturn([0])
  expect game.case_at_bench() == 0 and game.has_rehearing_waiting()

  // The new ruling would settle the second case too.
  game.rule(Choice { winner: :respondent, reason: :limp })
  expect game.case_at_bench() is none and not game.has_rehearing_waiting()
  expect game.court.cases.map(case => case.verdicts.size) == [2, 0]

  _ = game.take_news()
  game.adopt()
  expect game.take_news().first() == :verdict(1, 0)
  expect game.court.cases.size == 3 and game.court.cases[0].verdicts.size == 2
}

test "adopting a moot of one overturning is the same as overturning, with the same rulings" (
  seed: u16,
) {
  set_time_limit(120s)
  var whim = random.new(seed), tried = player_under_way(seed, edit whim), plain = copy tried
  ruling = tried.any_ruling(edit whim)
  _ = tried.enter("moot {ruling}")
  _ = plain.enter("overturn {ruling}, yes")
  while tried.game().case_at_bench() is not none { _ = plain.enter(tried.rule_by_whim(edit whim)) }

  _ = tried.enter("adopt")
  expect_same_game(tried, plain)
}

test "whatever is done in a moot, it draws nothing, says it's a moot, and leaves no trace if dropped" (
  seed: u16,
  moves: List<Move>,
) {
  set_time_limit(120s)
  var whim = random.new(seed), player = player_under_way(seed, edit whim)
  before = copy player
  _ = player.enter("moot {player.any_ruling(edit whim)}")
  for move in moves.filter(move => move is not :adopt | :drop) {
    for line in player.lines_for(move) {
      expect prompt_of(player.enter(line)).starts_with("This is a moot.")
    }
  }

  expect player.game().date == before.game().date
  expect player.game().court.cases.map(case => case.verdicts.is_empty())
    == before.game().court.cases.map(case => case.verdicts.is_empty())

  _ = player.enter("drop")
  expect_same_game(player, before)
}

test "what's adopted is what the moot showed, and only first hearings follow it" (seed: u16) {
  set_time_limit(120s)
  var whim = random.new(seed), player = player_under_way(seed, edit whim)
  for _ in 0..=whim.below(3) {
    _ = player.enter("moot {player.any_ruling(edit whim)}")
    if player.game().case_at_bench() is not none { _ = player.rule_by_whim(edit whim) }
  }

  while player.game().case_at_bench() is not none { _ = player.rule_by_whim(edit whim) }
  shown = copy player.game()
  reply = player.reply("adopt")
  expect reply.starts_with("ADOPTED") and not reply.lower_ascii().contains("rehearing")

  heard = shown.court.cases.count(case => not case.verdicts.is_empty())
  changes = player.game().register.changes
  expect player.game().court.book == shown.court.book
  expect player.game().court.cases[..heard] == shown.court.cases[..heard]
  expect changes[..shown.register.changes.size] == shown.register.changes

  since = changes[shown.register.changes.size..]
  expect since.all(change => change.cause is :verdict(id, 0) and id >= heard)
  for id, goose in shown.flock.geese {
    expect player.game().flock.geese[id].mate == goose.mate
      or since.any(change => change.bird == id)
  }
}
