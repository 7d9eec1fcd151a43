import random

test "the facts compare the two birds, and leave out whatever is level" {
  plain = Goose {
    name: "A",
    sex: :male,
    hatch_year: 0,
    ounces: 9 * 16,
    decibels: 90,
    creed: :older,
  }

  mother = Goose { ..plain, hatch_year: -3, ounces: 9 * 16 - 1, eggs: 4 }
  var rng = random.new(1)
  facts = gather_facts(mother, plain, edit rng)
  expect facts.by_reason.get(:older) == Fact { side: :claimant, margin: 3 }
  expect facts.by_reason.get(:eggs) == Fact { side: :claimant, margin: 4 }
  expect facts.by_reason.get(:heavier) == Fact { side: :respondent, margin: 1 }
  expect facts.by_reason.size == 3 + 2

  // Less than a pound doesn't show on the scales.
  expect compare(plain, Goose { ..plain, ounces: 9 * 16 + 15 }).by_reason.is_empty()
}

test "a quarrel is between two birds, and each has something to plead" (seed: u16, season: Season) {
  var rng = random.new(seed)
  flock = Flock(edit rng)
  for _ in 0..20 {
    quarrel = draw(flock, Date { season }, edit rng)
    expect quarrel.claimant != quarrel.respondent
    expect Side.all.all(side => not quarrel.facts.reasons_for(side).is_empty())
    if quarrel.subject is :spouse(prize) {
      expect Side.all.all(side => flock.geese[quarrel.party(side)].sex != flock.geese[prize].sex)
    }
  }
}

test "birds court only outside the family, and if there's nobody else they quarrel over things" {
  var rng = random.new(1)
  var flock = Flock(edit rng)
  for edit goose in flock.geese { goose.mate = none }

  // All but Winifred (6) are Maud's children.
  for id in 1..6 { flock.parents[id] = [0] }
  subjects = List.filled_by(200, _ => draw(flock, Date {}, edit rng).subject)
  expect subjects.has(:spouse(6)) and subjects.all(subject => subject is :thing(_) | :spouse(6))

  flock.parents[6] = [0]
  for _ in 0..200 { expect draw(flock, Date {}, edit rng).subject is :thing(_) }
}
