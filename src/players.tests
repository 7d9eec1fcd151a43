// A player at the keyboard, for the tests that type moves and read the answers.
import random { Rng }
import ./game { Game }
import ./helpers
import ./page { Page }
import ./session { Session }

pub data Player { session: Session }

// The player has read the opening page, and the first case is at the bench.
pub fn Player.new(pond: Int) -> Player {
  var player = Player { session: Session(pond) }
  _ = player.session.open()
  player
}

// The pond that the player sees, which is the moot's while one is open.
pub fn Player.game(self) -> edit Game { session.game_of(edit @session) }

// Types the lines, which are separated by commas, and returns the answer to the last.
pub fn Player.enter(edit self, lines: Str) -> Page {
  var page = Page {}
  for line in lines.split(',') { page = @session.respond(line) }
  page
}

// The same, with the answer as prose.
pub fn Player.reply(edit self, lines: Str) -> Text { helpers.prose(@enter(lines)) }

// Returns a player who has typed these lines in a new pond.
pub fn play(pond: Int, lines: Str) -> Player {
  var player = Player(pond)
  _ = player.enter(lines)
  player
}

// Returns what the page's prompt says, which may take several lines.
pub fn prompt_of(page: Page) -> Text {
  page.lines.filter_map(line => line.strip_prefix("> ")).join(" ")
}

pub const moot_is_done =
  "> This is a moot. Type adopt to make it real, drop to abandon it, or help."

pub const road_to_losing_autumn =
  "eggs, bitten, next, louder, older, next, older, fly, next, next, upset, first, next"

// Flying would leave Beryl behind.
pub fn losing_autumn() -> Player { play(5408, road_to_losing_autumn) }

// Rules by the first choice, until the autumn on which a bird would be left behind.
pub fn doomed_player() -> Player {
  var player = Player(1)
  loop {
    helpers.rule_through_season(edit player.game())
    if player.reply("next").starts_with("That would leave a bird behind") { return player }
  }
}

// Types the number of a choice that's made by whim, and returns that line.
pub fn Player.rule_by_whim(edit self, edit whim: Rng) -> Text {
  id = @game().case_at_bench() else panic("there's no case")
  choice = helpers.choice_by_whim(@game(), edit whim)
  line = "{(@game().choices(id).find(choice) else panic("it's one of the choices")) + 1}"
  _ = @enter(line)
  line
}

pub fn Player.any_ruling(self, edit whim: Rng) -> Int {
  (whim.choice(@game().court.book.standing()) else 0) + 1
}

// Stops at a first hearing, at a rehearing or between seasons, with at least one standing ruling.
pub fn player_under_way(seed: Int, edit whim: Rng) -> Player {
  var player = Player(seed), steps = 1 + whim.below(30)
  while steps > 0 or player.game().court.book.standing().is_empty() {
    steps -= 1
    if whim.below(8) == 0 {
      _ = player.enter("overturn {player.any_ruling(edit whim)}, yes")
    } else if player.game().case_at_bench() is not none {
      _ = player.rule_by_whim(edit whim)
    } else {
      _ = player.enter("next")
    }
  }

  player
}

// Chance can't be compared directly, so both games are played on for a while.
pub fn expect_same_game(take one: Player, take other: Player) {
  for line in "why look 1 1 next 1 1 fly 1 next 1 1 next".words() {
    expect one.enter(line) == other.enter(line)
    expect one.game().court == other.game().court and one.game().flock == other.game().flock
    expect one.game().register == other.game().register
  }
}

// What a test can draw for a player to type.
pub type Move =
  | rule(u8)
  | next
  | fly
  | overturn(u8)
  | moot(u8)
  | adopt
  | drop
  | lead(u8)
  | why(u8)
  | why_ruling(u8)
  | why_pair(u8, u8)
  | ask(Word)

pub table Word | line: Str {
  why          | "why"
  v            | "why v"
  older        | "why older"
  maud         | "why maud"
  laws         | "laws"
  flock        | "flock"
  grudges      | "grudges"
  look         | "look"
  help         | "help"
  counsel      | "counsel"
  lead         | "lead"
}

pub fn Player.lines_for(self, move: Move) -> List<Text> {
  geese = @game().flock.geese
  match move {
    :rule(number) => ["{number % 4 + 1}"]
    :next => ["1", "2", "1", "1", "next"]
    :fly => ["fly"]
    :overturn(number) => ["overturn {number % 12}", "yes"]
    :moot(number) => ["moot {number % 12}"]
    :adopt => ["adopt"]
    :drop => ["drop"]
    :lead(bird) => ["lead {geese.get(Int(bird) % (geese.size + 1))?.name else "nobody"}"]
    :why(number) => ["why {number}"]
    :why_ruling(number) => ["why ruling {number % 12}"]
    :why_pair(a, b) => ["why {geese[Int(a) % geese.size].name} {geese[Int(b) % geese.size].name}"]
    :ask(word) => [word.line]
  }
}
