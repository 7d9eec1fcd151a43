// Naming the bird who leads the V.
import random
import ./game { Game }
import ./helpers
import ./players { Player, losing_autumn, moot_is_done, play, player_under_way }

// Reads the V that the line draws, from the front. Its rows are the lines with nothing but names.
fn Player.v_drawn_by(edit self, line: Str) -> Text {
  rows = @enter(line).lines.map(row => row.words().map(word => "{word}"))
  rows
    .filter(row => row.all(word => @game().flock.find(word) is not none))
    .flat_map(row => row)
    .join(", ")
}

test "lead names the bird at the front, even with a case at the bench" {
  var player = Player(11)
  prompt = "> Your ruling in case 1? Type a number, or help."
  expect player.reply("lead") == "Nobody is named to lead the V. {prompt}"

  named = "Clive is named to lead the V. {prompt}"
  expect player.reply("lead clive") == named and player.reply("lead") == named
  expect player.v_drawn_by("why v") == "Clive, Maud, Pickle, Agnes, Hector, Beryl, Winifred"
  expect player.reply("lead zebedee") == "The pond has never had a bird of that name. {prompt}"
  expect player.reply("lead") == named and player.game().case_at_bench() == 0
}

test "the places behind a named leader go by refusals, and then by seniority" {
  var player = play(1074, "first, please, turn")
  for (name, v) in [
    ("pickle", "Pickle, Maud, Agnes, Hector, Beryl, Winifred, Clive"),
    ("beryl", "Beryl, Maud, Pickle, Agnes, Clive, Hector, Winifred"),
    ("nobody", "Maud, Pickle, Agnes, Beryl, Hector, Clive, Winifred"),
  ] {
    _ = player.enter("lead {name}")
    expect player.v_drawn_by("why v") == v
  }
}

test "a named leader leads the flight, and is still named in a winter that's otherwise the same" {
  var plain = play(5408, "eggs, bitten, next, louder, older, next, older")
  var player = copy plain
  _ = player.enter("lead clive")

  var twin = copy player
  expect twin.v_drawn_by("fly") == "Clive, Maud, Pickle, Agnes, Beryl, Hector, Winifred, Norbert"
  expect player.reply("fly").cut_text("All 8 arrive.").1 is some(winter)
    and winter == plain.reply("fly").cut_text("All 8 arrive.").1

  expect player.reply("lead").starts_with("Clive is named")
  expect player.v_drawn_by("why v")
    == "Clive, Maud, Pickle, Winifred, Beryl, Norbert, Hector, Agnes"
}

test "when the named leader retires the post is vacant, and she can't be named again" {
  var player = Player(87)
  news = player.reply("older, heavier, next, lead maud, next")
  expect news.cut_text("Maud, as eldest, retires").1 is some(rest)
    and rest.contains("Maud was named to lead the V. The post is vacant.")

  expect player.reply("lead").starts_with("Nobody is named")
  expect player.reply("lead maud").starts_with("Maud has retired")
  expect player.v_drawn_by("why v")
    == "Pickle, Agnes, Hector, Beryl, Clive, Winifred, Norbert, Alfred"
  expect player.reply("lead alfred, lead maud, lead").starts_with("Alfred is named")
}

test "a moot has the real pond's leader, who can't be changed in it" {
  var player = losing_autumn()
  _ = player.enter("lead winifred, moot 3")
  for line in ["lead clive", "lead nobody"] {
    expect player.reply(line)
      == "The leader can't be changed until the moot is adopted or dropped. {moot_is_done}"
  }

  v = "Winifred, Maud, Norbert, Agnes, Beryl, Clive, Hector, Pickle"
  expect player.reply("lead").starts_with("Winifred is named") and player.v_drawn_by("why v") == v

  var dropped = copy player
  expect dropped.reply("drop, lead").starts_with("Winifred is named")

  _ = player.enter("adopt")
  expect player.v_drawn_by("fly") == v
}

test "once the game is over the leader can't be changed, but a bare lead still answers" {
  var player = losing_autumn()
  _ = player.enter("lead winifred, fly")
  for line in ["lead clive", "lead nobody"] {
    expect player.reply(line).starts_with("It is too late.")
    expect player.reply("lead").starts_with("Winifred is named")
  }
}

test "lead withdraws a proposal to overturn, as any other line does" {
  var player = Player(11)
  reply = player.reply("eggs, overturn 1, {each("lead", "lead clive", "lead zebedee")}, yes")
  expect reply.starts_with("The law stands as it is.")
}

test "a named leader who would strand a bird gives way, and lead, why v and the flight say so" {
  var plain = losing_autumn()
  _ = plain.enter("moot 3, adopt")
  v = plain.v_drawn_by("why v")

  var player = copy plain
  excuse = "Maud can't lead today: with her in front, fewer birds could go."
  for line in ["lead maud", "lead"] {
    expect player.reply(line)
      == "Maud is named to lead the V. {excuse} > The flock is ready to leave. Type fly, or help."
  }

  expect player.v_drawn_by("why v") == v
  expect player.reply("why v").contains("{excuse} That comes of the pond's refusals: - ")

  // She retires as winter begins, so the post is vacant by the time that the flight is announced.
  var twin = copy player
  flight = player.reply("fly")
  expect twin.v_drawn_by("fly") == v
  expect flight.contains("{excuse} All 8 arrive.") and flight.contains("The post is vacant.")
}

test "naming the bird who would be left doesn't cost the others their places" {
  var player = losing_autumn()
  v = player.v_drawn_by("why v")
  excuse = "Beryl can't lead today: with her in front, fewer birds could go."
  expect player.reply("lead beryl").contains("{excuse} > Flying would leave Beryl behind")
  expect player.reply("why v").contains("That leaves out Beryl. {excuse} - ")
  expect player.v_drawn_by("fly") == v
}

test "naming leaders changes no verdict, grudge, marriage or luck, and never costs a year" (
  seed: u16,
) {
  set_time_limit(120s)
  var whim = random.new(seed), plain = player_under_way(seed, edit whim), fond = copy plain
  while not plain.game().is_over and plain.game().date.year <= 10 {
    for line in fond.lines_for(:lead(u8(whim.below(256)))) { _ = fond.enter(line) }
    if plain.game().case_at_bench() is not none {
      _ = fond.enter(plain.rule_by_whim(edit whim))
    } else {
      line = if plain.game().date.season is :autumn { "fly" } else { "next" }
      _ = plain.enter(line)
      _ = fond.enter(line)
    }

    expect fond.game().court == plain.game().court and fond.game().flock == plain.game().flock
    expect fond.game().register == plain.game().register
    expect fond.game().years_south == plain.game().years_south
    expect fond.game().is_over == plain.game().is_over
  }
}

test "a leader stays named from year to year until he retires, and only that is news" (seed: u16) {
  set_time_limit(120s)
  var game = Game(seed), whim = random.new(seed)
  expect game.leader is none
  while not game.is_over and game.date.year <= 10 {
    if game.leader is none { game.name_leader(whim.choice(game.flock.residents())) }
    named = game.leader else panic("a bird has been named")
    helpers.judge_by_whim(edit game, edit whim)
    game.next_season()

    news = game.take_news()
    has_retired = news.any(item => {
      item is :season_began(_, happenings) and happenings.has(:retirement(named))
    })

    expect game.leader == if has_retired { none } else { named }
    expect news.filter(item => item is :leader_retired(_))
      == if has_retired { [:leader_retired(named)] } else { [] }
  }
}
