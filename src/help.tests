import ./players { Player }

test "help teaches moots, counsel and lead" {
  var player = Player(1)
  lines = player.enter("help").lines
  for command in ["moot 3", "adopt", "drop", "counsel", "lead clive", "lead "] {
    expect lines.any(line => line.starts_with("  {command} "))
  }

  expect lines.any(line => line.contains("lead nobody"))
}
