import random
import ./helpers { page_of }
import ./players { Player }

test "a case lists each choice under its number" {
  game = Game(1)
  page = page_of((edit page) => show_case(edit page, game, 0))
  expect page.lines.has("No law fits.")
  for at, choice in game.choices(0) {
    expect page.lines.any(line => line.starts_with("   {at + 1}  {choice.reason.name} "))
  }
}

test "a case says which laws disagree, and marks just those choices as law" {
  var player = Player(80)
  case = player.reply("older, louder").cut_text("CASE 6:").1 else ""
  expect case.contains("Your laws disagree: 'older' for Hector, but 'louder' for Beryl.")
  expect case.contains("1 older he is older, by 3 years (law) ->")
  expect case.contains("4 louder she is louder, by 1 decibel (law) ->")
  expect case.count("(law)") == 2 and case.count("->") == 5
}

test "a barred reason has no number and no arrow, and says which ruling bars it" {
  var player = Player(2)
  case = player.reply("1, 1, 1, 1, next").cut_text("CASE 10:").1 else ""
  expect case.contains(
    "For Beryl: - older she is older, by 3 years (barred: ruling 3 put 'heavier' above it) 3 louder "
  )
}

test "a choice's warning comes true, early or late in a game, and at a rehearing" (seed: u16) {
  set_time_limit(120s)
  var game = Game(seed), whim = random.new(seed)
  for season in 0..6 {
    if season > 0 { game.overturn(whim.sample(game.court.book.standing(), 1)) }
    while game.case_at_bench() is some(id) {
      choice = helpers.choice_by_whim(game, edit whim)
      winner = game.court.cases[id].quarrel.party(choice.winner)
      shown = reactions_text(game, id, choice)
      others = game.ledger().entries.filter(entry => entry.case != id and entry.against == winner)
      game.rule(choice)
      verdict = game.court.cases[id].verdicts.last() else panic("it has been heard")
      caused = verdict.grudges.map(grudge => {
        before = others.sum(entry => if entry.grudge.holder == grudge.holder {
          entry.grudge.weight
        } else {
          0
        })

        mark = if before < 2 and before + grudge.weight >= 2 { "!" } else { "" }
        "{game.flock.name(grudge.holder)} +{grudge.weight}{mark}"
      })

      expect shown == if caused.is_empty() { "nobody would mind" } else { caused.join(", ") }
    }

    game.next_season()
    if game.is_over { break }
  }
}
