// Goose Law. This is the only module that reaches the terminal or asks for a random number.
import cli
import io
import ./court { Court }
import ./game { Game }
import ./inheritance
import ./marriages { Register }
import ./page { Page }
import ./seasons
import ./session { Session }

// A grudge comes only from carrying out a verdict, or from a mother. Those two say which grudges.
claim never uses Court.enter_grudge except [Game.enforce, inheritance.bequeath]
claim never uses inheritance.bequeath except [Game.begin_season]

// A verdict is given only by the two functions that are proved to carry it out.
claim never uses Court.apply_law except [Game.run_court]
claim never uses Court.rule except [Game.rule]

// The register of marriages is written only by the two functions that are proved to enter what
// happened.
claim never uses Register.enter except [Game.enforce, Game.begin_season]

// No gosling can hatch without its inheritance.
claim never uses seasons.begin except [Game.begin_season]

// Settle quarrels on a pond where every ruling becomes a precedent.
data Options {
  seed: Int?,  // the pond's number: the same pond and the same commands give the same game
}

Options is cli.Cli { seed as "--seed NUMBER" }

fn print(page: Page) {
  for line in page.lines { Console.print(line) }
}

fn play(seed: Int) {
  var session = Session(seed), input = io.stdin()
  print(session.open())
  while not session.has_quit {
    line = input.read_line() else return
    print(session.respond(line.utf8_lossy()))
  }
}

fn main() -> u8 {
  options = cli.read<Options>("goose-law") catch e { return cli.report(e) }
  play(options.seed else Random.below(1_000_000)) catch e { return io.report(2, "goose-law: {e}") }

  0
}
