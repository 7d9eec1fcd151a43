import random
import ./helpers { quarrel_of, said }

test "a fact is worded for the bird that it favors, and for what's at stake" {
  var rng = random.new(1)
  flock = Flock(edit rng)
  quarrel = quarrel_of([:older, :sitting], [:please])
  expect fact_text(flock, quarrel, :older) == "she is older, by 1 year"
  expect fact_text(flock, quarrel, :please) == "he said please, once"
  expect fact_text(flock, quarrel, :sitting) == "she is sitting on it"
  expect fact_text(flock, Quarrel { ..quarrel, subject: :spouse(3) }, :sitting)
    == "she is sitting on him"
}

expect cite([2]) == "ruling 3" and cite([3, 0]) == "rulings 1 and 4"

test "a verdict is announced with its winner, and the ruling that it makes or rests on" (
  seed: u16,
) {
  game = helpers.eventful_game(seed)
  for id, case in game.court.cases {
    for hearing, verdict in case.verdicts {
      text = said((edit page) => announce_verdict(edit page, game, id, hearing))
      winner = game.flock.name(case.winner(verdict))
      if verdict.new_ruling is some(made) {
        expect text.starts_with("The court finds for {winner}:")
        expect text.contains("RULING {made + 1}: {verdict.decision.reason.law}")
      } else {
        expect text.starts_with(
          "{if hearing == 0 { "Case" } else { "Rehearing of case" }} {id + 1}:"
        )
        expect text.contains(
          "{winner} wins under {helpers.spelled("ruling", verdict.decision.grounds)}:"
        )
      }
    }
  }
}
