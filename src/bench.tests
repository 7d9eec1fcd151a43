test "a case lists each choice under its number" {
  game = Game(1)
  var page = Page {}
  show_case(edit page, game, 0)
  expect page.lines.has("No law fits.")
  for at, choice in game.choices(0) {
    expect page.lines.any(line => line.starts_with("   {at + 1}  {choice.reason.name} "))
  }
}

test "the grudges that a choice is shown with are those that it causes" (seed: u8, pick: u8) {
  var game = Game(seed)
  choices = game.choices(0)
  choice = choices[Int(pick) % choices.size]
  shown = ill_will(game, 0, choice)
  game.rule(choice)
  caused = game.court.cases[0].verdicts[0].grudges.map(grudge => {
    "{game.flock.name(grudge.holder)} +{grudge.weight}{if grudge.weight >= 2 { "!" } else { "" }}"
  })

  expect shown == if caused.is_empty() { "nobody would mind" } else { caused.join(", ") }
}
