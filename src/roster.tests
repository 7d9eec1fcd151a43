import ./helpers { page_of }

test "the tables have a row for each bird, and mark a refusal" {
  var game = Game(1)
  roll = page_of((edit page) => show_flock(edit page, game))
  expect roll.lines.size == 8 and roll.lines[1].words().list().first_items(2) == ["Maud", "6"]

  while game.ledger().refusals(game.flock.residents()).is_empty() {
    if game.case_at_bench() is none { game.next_season() }
    helpers.rule_through_season(edit game)
  }

  matrix = page_of((edit page) => show_grudges(edit page, game))
  marks = matrix.lines.sum(line => line.words().list().count(word => word.ends_with("!")))
  expect marks == game.ledger().refusals(game.flock.residents()).size
}

test "each cell of the table is what the bird on the left holds against the one above" (seed: u16) {
  game = helpers.eventful_game(seed)
  page = page_of((edit page) => show_grudges(edit page, game))
  ledger = game.ledger()
  for row, holder in game.flock.residents() {
    cells = game.flock.residents().map(against => match ledger.total(holder, against) {
      0 => "."
      1 => "1"
      total => "{total}!"
    })

    expect page.lines[row + 1].words().map(word => "{word}")
      == ["{game.flock.name(holder)}"] + cells
  }
}
