import random
import ./helpers { quarrel_of }

test "a fact is worded for the bird that it favors, and for what's at stake" {
  var rng = random.new(1)
  flock = Flock(edit rng)
  quarrel = quarrel_of([:older, :sitting], [:please])
  expect fact_text(flock, quarrel, :older) == "she is older, by 1 year"
  expect fact_text(flock, quarrel, :please) == "he said please, once"
  expect fact_text(flock, quarrel, :sitting) == "she is sitting on it"
  expect fact_text(flock, Quarrel { ..quarrel, subject: :spouse(3) }, :sitting)
    == "she is sitting on him"
}

expect cite([2]) == "ruling 3" and cite([3, 0]) == "rulings 1 and 4"
