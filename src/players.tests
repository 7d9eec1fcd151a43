// A player at the keyboard, for the tests that type moves and read the answers.
import ./game { Game }
import ./helpers
import ./page { Page }
import ./session { Session }

pub data Player { session: Session }

// The player has read the opening page, and the first case is at the bench.
pub fn Player.new(pond: Int) -> Player {
  var player = Player { session: Session(pond) }
  _ = player.session.open()
  player
}

// The pond that the player sees, which is the moot's while one is open.
pub fn Player.game(self) -> edit Game { session.game_of(edit @session) }

// Types the lines, which are separated by commas, and returns the answer to the last.
pub fn Player.enter(edit self, lines: Str) -> Page {
  var page = Page {}
  for line in lines.split(',') { page = @session.respond(line) }
  page
}

// The same, with the answer as prose.
pub fn Player.reply(edit self, lines: Str) -> Text { helpers.prose(@enter(lines)) }

// Returns a player who has typed these lines in a new pond.
pub fn play(pond: Int, lines: Str) -> Player {
  var player = Player(pond)
  _ = player.enter(lines)
  player
}
