import random
import ./helpers
import ./players { Player, Word, prompt_of, road_to_losing_autumn }

test "the autumn prompt warns that flying would end the game, until an overturning saves it" {
  var player = Player(5408)
  reply = player.reply(road_to_losing_autumn)
  warning = "> Flying would leave Beryl behind and end the game. > Try counsel, overturn or why v."
  expect reply.ends_with(warning) and player.reply("laws").ends_with(warning)
  expect player.reply("next").starts_with("That would leave a bird behind")

  var reckless = copy player
  expect reckless.reply("fly").contains("Left behind: Beryl") and reckless.game().is_over

  expect player.reply("overturn 3").ends_with("Type yes or no.")
  expect player.reply("yes").ends_with("> The flock is ready to leave. Type fly, or help.")
}

test "no prompt invites a move that ends the game, and a warning names just who would be left" (
  seed: u16,
  word: Word,
) {
  set_time_limit(120s)
  var player = Player(seed), whim = random.new(seed)
  while not player.game().is_over and player.game().date.year <= 10 {
    helpers.judge_by_whim(edit player.game(), edit whim)
    page = player.enter(word.line)
    expect page.lines.last() is some(last) and last.starts_with("> ")

    prompt = prompt_of(page)
    flock = copy player.game().flock
    is_autumn = player.game().date.season is :autumn
    reply = player.reply(if is_autumn { "fly" } else { "next" })
    is_fatal = player.game().is_over
    expect (prompt == "The flock is ready to leave. Type fly, or help.")
      == (is_autumn and not is_fatal)
    for advice in ["end the game", "counsel", "overturn", "why v"] {
      expect prompt.contains(advice) == is_fatal
    }

    expect page.lines.any(line => line.starts_with("> ") and line.contains("why v")) == is_fatal

    left = (reply.cut_text("Left behind: ").1 else "").cut_text(", facing").0
    for goose in flock.geese {
      expect prompt.contains(goose.name) == left.contains(goose.name)
    }
  }
}
