// The lines that end each answer, and say what the game is waiting for.
import ./court { RulingId }
import ./game { Game }
import ./page { Page }
import ./record

// `proposed` has the rulings that are waiting for a yes, if any are.
pub fn show(edit page: Page, game: Game, proposed: [RulingId]) {
  page.gap()
  if not proposed.is_empty() {
    page.say("> Overturn {record.cite(proposed)}? Type yes or no.")
  } else if game.is_moot {
    show_in_moot(edit page, game)
  } else if game.case_at_bench() is some(id) {
    page.say("> Your ruling in case {id + 1}? Type a number, or help.")
  } else if game.is_over {
    page.say("> The court has no further business. Ask why, or quit.")
  } else if game.date.season is :autumn {
    show_for_flight(edit page, game)
  } else {
    page.say("> The court is in recess. Type next for {game.date.next().season.name}, or help.")
  }
}

fn show_in_moot(edit page: Page, game: Game) {
  if game.case_at_bench() is some(id) {
    page.say("> This is a moot. Your ruling in case {id + 1}? Type a number, drop, or help.")
  } else {
    page.say("> This is a moot. Type adopt to make it real, drop to abandon it, or help.")
  }
}

fn show_for_flight(edit page: Page, game: Game) {
  left_behind = game.flight().left_behind
  if left_behind.is_empty() {
    return page.say("> The flock is ready to leave. Type fly, or help.")
  }

  names = record.names(game.flock, left_behind)
  page.marked("> ", "Flying would leave {names} behind and end the game.")

  // The advice has a line to itself, so that no command is split.
  page.say("> Try counsel, overturn or why v.")
}
