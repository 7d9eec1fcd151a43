import random
import ./players { play }

fn parsed(line: Str) -> Command? {
  var rng = random.new(1)
  parse(line, Flock(edit rng))
}

expect parsed(" 3 ") == :pick(3)
expect parsed("eggs") == :give(:eggs, none)
expect parsed("Pickle, FIRST!") == :give(:first, 1)
expect parsed("?") == :ask(:help) and parsed("...") == :ask(:help)
expect parsed("'eggs'") == :give(:eggs, none)
expect parsed("swan first") is none and parsed("maud charming") is none and parsed("") is none

expect parsed("overturn ruling 2") == :overturn(:numbers([2]))
  and parsed("overturn 2, 5") == :overturn(:numbers([2, 5]))

expect parsed("overturn older") == :overturn(:reason(:older)) and parsed("overturn 2 swans") is none
expect parsed("moot ruling 3, 5") == :moot(:numbers([3, 5]))
expect parsed("Moot older") == :moot(:reason(:older))
expect parsed("adopt") == :adopt and parsed("drop!") == :drop and parsed("drop 3") is none
expect parsed("why?") == :ask(:why(:latest)) and parsed("why V") == :ask(:why(:v))
expect parsed("why 4") == :ask(:why(:case(4))) and parsed("why ruling 4") == :ask(:why(:ruling(4)))

expect parsed("why eggs") == :ask(:why(:reason(:eggs)))
  and parsed("why maud") == :ask(:why(:goose(0)))

expect parsed("why pickle maud") == :ask(:why(:pair(1, 0))) and parsed("why me") is none
expect parsed("lead?") == :ask(:who_leads) and parsed("Lead Clive!") == :lead(:goose(5))
expect parsed("lead nobody") == :lead(:nobody) and parsed("lead clive maud") is none
expect parsed("lead zebedee") == :lead(:unknown) and parsed("lead older") == :lead(:unknown)

test "a command's other spelling gets the same answer" {
  var player = play(11, "eggs, 1")
  for (other, usual) in [
    ("rulings", "laws"),
    ("geese", "flock"),
    ("v", "why v"),
    ("why law 2", "why ruling 2"),
  ] {
    expect player.enter(other) == player.enter(usual)
  }
}
