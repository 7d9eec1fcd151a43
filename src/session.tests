// Returns the reply with its lines joined, so that a test doesn't depend on where they wrap.
fn Session.reply(edit self, line: Str) -> Text {
  @respond(line).lines.flat_map(row => row.words().map(word => "{word}")).join(" ")
}

test "a ruling can be given by number or in words" {
  var by_number = Session(1), in_words = Session(1)
  reason = by_number.game.choices(0)[0].reason
  expect by_number.reply("1") == in_words.reply(reason.name)
  expect by_number.game.court.book.rulings[0].reason == reason
}

test "a ruling that doesn't fit the case is refused, and changes nothing" {
  var session = Session(1)
  for line in ["0", "-1", "99", "-9223372036854775808"] {
    expect session.reply(line).starts_with("No choice has that number.")
  }

  expect session.reply("goslings").starts_with("That reason favors neither party.")
  expect session.reply("next").starts_with("The parties are still waiting.")
  expect session.game.court.book.rulings.is_empty() and session.game.case_at_bench() == 0
}

// Rules by the first choice, until the autumn on which a bird would be left behind.
fn doomed_session() -> Session {
  var session = Session(1)
  loop {
    while session.game.case_at_bench() is not none { _ = session.respond("1") }
    if session.reply("next").starts_with("That would leave a bird behind") { return session }
  }
}

test "only fly leaves a bird behind, and then the game is over" {
  var session = doomed_session()
  expect not session.game.is_over
  expect session.reply("fly").contains("Left behind:") and session.game.is_over
  expect session.reply("next").starts_with("The flock has gone.")
  expect session.reply("1").starts_with("No case is before the court.")
}
