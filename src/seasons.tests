import random

test "however many years pass, the pond isn't overfilled and nothing outlasts its season" (
  seed: u16,
) {
  var rng = random.new(seed), date = Date {}
  var pond = Flock(edit rng)
  for _ in 0..80 {
    happenings = begin(edit pond, date, edit rng)
    expect 7 <= pond.residents().size <= flock.pond_capacity
    expect date.season is :spring or pond.geese.all(goose => goose.eggs == 0)
    has_flood = happenings.any(happening => happening is :flood(_))
    expect pond.geese.any(goose => goose.is_flooded) == has_flood
    date = date.next()
  }
}

test "each bird's circumstances are those that the year's news has given it" (seed: u16) {
  var rng = random.new(seed), date = Date {}, since_spring = List<Happening>()
  var pond = Flock(edit rng), broods = Map<GooseId, Int>()
  for _ in 0..24 {
    for edit goose in pond.geese { goose.ounces += 100 }  // More than any bird weighs by nature.
    was = copy pond
    happenings = begin(edit pond, date, edit rng)
    if date.season is :spring { (since_spring, broods) = ([], Map()) }
    since_spring += happenings
    for happening in happenings {
      :goslings(mother, _) = happening else continue
      broods[mother] = was.geese[mother].eggs
      if was.geese[mother].mate is some(father) { broods[father] = was.geese[mother].eggs }
    }

    for id, goose in pond.geese {
      expect goose.has_limp == since_spring.has(:dog(id))
      expect goose.is_guest == since_spring.has(:stranger(id))
      expect goose.goslings == (broods.get(id) else 0)
      expect goose.is_flooded == happenings.any(news => news is :flood(birds) and birds.has(id))
      expect (goose.eggs > 0) == happenings.any(news => news is :eggs(birds) and birds.has(id))
    }

    for id, earlier in was.geese {
      goose = pond.geese[id]
      expect goose.is_retired == (earlier.is_retired or happenings.has(:retirement(id)))
      expect if date.season is :spring {
        goose.pounds() <= 9
      } else {
        goose.ounces == earlier.ounces
      }
    }

    date = date.next()
  }
}

expect Happening.flood([0]).prizes() == [:tussock]
expect Happening.sandwich.prizes() == [:sandwich, :sandwich]
