import random

test "however many years pass, the pond isn't overfilled and nothing outlasts its season" (
  seed: u16,
) {
  var rng = random.new(seed), date = Date {}
  var pond = Flock(edit rng)
  for _ in 0..80 {
    happenings = begin(edit pond, date, edit rng)
    expect 7 <= pond.residents().size <= flock.pond_capacity
    expect date.season is :spring or pond.geese.all(goose => goose.eggs == 0)
    has_flood = happenings.any(happening => happening is :flood(_))
    expect pond.geese.any(goose => goose.is_flooded) == has_flood
    date = date.next()
  }
}
