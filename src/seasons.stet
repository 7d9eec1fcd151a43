// What chance brings to the pond. It changes the birds' circumstances and gives them more to
// quarrel over, and it can't reach the court.
import random { Rng }
import ./calendar { Date, Season }
import ./flock { Flock, GooseId, Sex, natural_ounces }
import ./quarrels { Thing }

pub type Happening =
  | eggs(mothers: List<GooseId>)
  | goslings(mother: GooseId, staying: GooseId)
  | flood(victims: List<GooseId>)
  | sandwich
  | dog(victim: GooseId)
  | stranger(GooseId)
  | retirement(GooseId)
  | lull

type Luck = flood | sandwich | dog | stranger | lull

// Each entry is equally likely.
table luck_in(season: Season) -> List<Luck> {
  :spring => [:flood, :flood, :sandwich, :dog, :lull]
  :summer => [:sandwich, :sandwich, :dog, :flood, :lull]
  :autumn => [:flood, :sandwich, :dog, :stranger, :lull]
  :winter => [:flood, :sandwich, :stranger, :lull, :lull]
}

// Returns the subjects of the extra quarrels that this causes.
pub fn Happening.prizes(self) -> List<Thing> {
  match self {
    :flood(_) => [:tussock]
    :sandwich => [:sandwich, :sandwich]
    :eggs(_) | :goslings(_, _) | :dog(_) | :stranger(_) | :retirement(_) | :lull => []
  }
}

// Chance changes no bird's belief or parents, and brings none out of retirement. It marries nobody,
// ends a marriage only by a retirement, and never makes kin of a married pair.
spec fn keeps_families(was: Flock, now: Flock) -> Bool {
  now.follows_from(was)
    and (if was.has_mutual_marriages() { now.parts_only_by_retirement(was) })
    and if was.has_no_married_kin() { now.has_no_married_kin() }
}

// A flood lasts a season, and everything else until spring.
fn recover(edit flock: Flock, season: Season, edit rng: Rng) {
  claim keeps_families(old flock, flock)

  for edit goose in flock.geese {
    goose.is_flooded = false
    if season is :spring {
      goose.ounces = natural_ounces(edit rng)
      goose.goslings = 0
      goose.has_limp = false
      goose.is_guest = false
    }
  }
}

fn lay_eggs(edit flock: Flock, edit rng: Rng, edit happenings: List<Happening>) {
  claim keeps_families(old flock, flock)

  mothers = flock.residents().filter(id => {
    flock.geese[id].sex is :female and flock.geese[id].mate is not none
  })

  for id in mothers { flock.geese[id].eggs = rng.between(2, 6) }
  if not mothers.is_empty() { happenings.push(:eggs(mothers)) }
}

fn welcome(
  edit flock: Flock,
  hatch_year: Int,
  edit rng: Rng,
  edit happenings: List<Happening>,
) -> GooseId {
  claim keeps_families(old flock, flock)

  // The newcomer is single, so giving it parents can't make kin of a married pair.
  claim if (old flock).has_no_married_kin() {
    every id, goose in flock.geese {
      if goose.mate is some(mate) { id != result and mate != result }
    }
  }

  if flock.make_room() is some(eldest) { happenings.push(:retirement(eldest)) }
  sex: Sex = if rng.below(2) == 0 { :female } else { :male }
  flock.add(sex, hatch_year, edit rng)
}

// Eggs don't outlast the spring. In most summers one clutch hatches, and one gosling of it stays.
fn hatch(edit flock: Flock, year: Int, edit rng: Rng, edit happenings: List<Happening>) {
  claim keeps_families(old flock, flock)

  mothers = flock.residents().filter(id => flock.geese[id].eggs > 0)
  if rng.below(4) > 0 and rng.choice(mothers) is some(mother) {
    brood = flock.geese[mother].eggs

    // The father is found first, since the marriage ends if either parent retires to make room.
    var parents: List<GooseId> = [mother]
    if flock.geese[mother].mate is some(father) { parents.push(father) }
    for parent in parents { flock.geese[parent].goslings = brood }
    staying = welcome(edit flock, year, edit rng, edit happenings)
    flock.parents[staying] = parents
    happenings.push(:goslings(mother, staying))
  }

  for edit goose in flock.geese { goose.eggs = 0 }
}

fn try_luck(edit flock: Flock, date: Date, edit rng: Rng, edit happenings: List<Happening>) {
  claim keeps_families(old flock, flock)

  lucks = luck_in(date.season)
  match lucks[rng.below(lucks.size)] {
    :flood => {
      victims = rng.sample(flock.residents(), 3)
      for id in victims { flock.geese[id].is_flooded = true }
      happenings.push(:flood(victims))
    }
    :dog => {
      victim = rng.choice(flock.residents()) else panic("the pond is never empty")
      flock.geese[victim].has_limp = true
      happenings.push(:dog(victim))
    }
    :stranger => {
      hatch_year = date.year - rng.between(1, 4)
      stranger = welcome(edit flock, hatch_year, edit rng, edit happenings)
      flock.geese[stranger].is_guest = true
      happenings.push(:stranger(stranger))
    }
    :sandwich => happenings.push(:sandwich)
    :lull => happenings.push(:lull)
  }
}

pub fn begin(edit flock: Flock, date: Date, edit rng: Rng) -> List<Happening> {
  claim keeps_families(old flock, flock)

  // No bird arrives unannounced.
  claim flock.geese.size
    == (old flock).geese.size
      + result.count(happening => happening is :goslings(_, _) | :stranger(_))

  // At most one gosling stays. It's new to the pond, and its mother was living there.
  claim every at, happening in result {
    if happening is :goslings(mother, staying) {
      (old flock).lives_here(mother)
        and staying == (old flock).geese.size
        and flock.lives_here(staying)
        and (flock.parents.get(staying) is some(parents) and parents.has(mother))
        and every earlier in result[..at] { earlier is not :goslings(_, _) }
    }
  }

  var happenings = List<Happening>()
  recover(edit flock, date.season, edit rng)
  if date.season is :spring { lay_eggs(edit flock, edit rng, edit happenings) }
  if date.season is :summer { hatch(edit flock, date.year, edit rng, edit happenings) }
  try_luck(edit flock, date, edit rng, edit happenings)
  happenings
}
