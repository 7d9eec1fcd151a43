import random

test "a new marriage ends the old ones" {
  var rng = random.new(1)
  var flock = Flock(edit rng)
  expect flock.find("MAUD") == 0 and flock.find("clive") == 5 and flock.find("swan") is none

  flock.marry(0, 5)
  expect flock.geese.map(goose => goose.mate) == [5, none, none, none, none, 0, none]
}

test "the eldest retires from a full pond, and no name is used twice" {
  var rng = random.new(1)
  var flock = Flock(edit rng)
  var retired = List<Text>()
  for year in 1..100 {
    if flock.make_room() is some(id) { retired.push(flock.name(id)) }
    _ = flock.add(if year % 2 == 0 { :female } else { :male }, year, edit rng)
    expect flock.residents().size == min(7 + year, pond_capacity)
  }

  expect retired.first_items(3).join(" ") == "Maud Hector Pickle"
  expect flock.geese.all(goose => goose.mate is none)
  for id, goose in flock.geese { expect flock.find(goose.name) == id }
}
