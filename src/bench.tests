test "a case lists each choice under its number" {
  game = Game(1)
  var page = Page {}
  show_case(edit page, game, 0)
  expect page.lines.has("No law fits.")
  for at, choice in game.choices(0) {
    expect page.lines.any(line => line.starts_with("   {at + 1}  {choice.reason.name} "))
  }
}
