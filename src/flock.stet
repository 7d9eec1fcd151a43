// The geese, and how they join, marry and leave.
import random { Rng }
import ./evidence { Reason }

pub const pond_capacity = 8

pub table Sex | they: Str | them: Str | their: Str | spouse: Str {
  female      | "she"     | "her"     | "her"      | "wife"
  male        | "he"      | "him"     | "his"      | "husband"
}

// A goose's place in `Flock.geese`, which it keeps after it retires.
pub type GooseId = Size

pub data Goose {
  name: Text,
  sex: Sex,
  hatch_year: Int,
  ounces: Int,
  decibels: Int,
  creed: Reason,  // The one reason that this goose believes in.
  mate: GooseId? = none,
  eggs: Int = 0,
  goslings: Int = 0,
  has_limp: Bool = false,
  is_flooded: Bool = false,
  is_guest: Bool = false,
  lost_last_time: Bool = false,
  is_retired: Bool = false,
  passed_over_a_grudge: Bool = false,  // Its belief kept it from one of its mother's grudges.
}

// The court's scales show only whole pounds.
pub fn Goose.pounds(self) -> Int { @ounces / 16 }

pub data Flock {
  geese: List<Goose> = [],
  parents: Map<GooseId, List<GooseId>> = Map(),  // Founders and strangers have no entry.
}

const female_names: List<Text> = [
  "Maud", "Agnes", "Beryl", "Winifred", "Dot", "Enid", "Gertrude", "Hilda", "Ivy", "Joyce",
  "Lettice", "Nora", "Olive", "Queenie", "Ruth", "Sybil", "Thelma", "Ursula",
]

const male_names: List<Text> = [
  "Pickle", "Hector", "Clive", "Norbert", "Alfred", "Biscuit", "Desmond", "Edgar", "Fergus",
  "Gravy", "Ivor", "Keith", "Lionel", "Mungo", "Osbert", "Rodney", "Stanley", "Trevor",
]

// Nobody believes in a reason that hardly ever comes up.
const creeds: List<Reason> = [
  :older,
  :heavier,
  :louder,
  :turn,
  :first,
  :sitting,
  :bitten,
  :please,
  :witness,
  :upset,
]

// The founders always have the same names, ages and marriages. They come from just two clutches, so
// that a first ruling on age can't settle every later case without the player.
pub fn Flock.new(edit rng: Rng) -> Flock {
  var flock = Flock {}
  maud = flock.add(:female, -5, edit rng)
  _ = flock.add(:male, -2, edit rng)
  agnes = flock.add(:female, -2, edit rng)
  hector = flock.add(:male, -5, edit rng)
  _ = flock.add(:female, -2, edit rng)
  clive = flock.add(:male, -2, edit rng)
  _ = flock.add(:female, -2, edit rng)
  flock.marry(maud, hector)
  flock.marry(agnes, clive)
  flock
}

// Once the names run out they come round again with a number, and are still one word to type.
fn Flock.unused_name(self, sex: Sex) -> Text {
  names = if sex is :female { female_names } else { male_names }
  used = @geese.count(goose => goose.sex == sex)
  name = names[used % names.size]
  if used < names.size { name } else { "{name}{used / names.size + 1}" }
}

pub fn natural_ounces(edit rng: Rng) -> Int { rng.between(8 * 16, 9 * 16 + 8) }

pub fn Flock.add(edit self, sex: Sex, hatch_year: Int, edit rng: Rng) -> GooseId {
  name = @unused_name(sex)
  ounces = natural_ounces(edit rng)
  decibels = rng.between(90, 91)
  creed = creeds[rng.below(creeds.size)]
  @geese.push(Goose { name, sex, hatch_year, ounces, decibels, creed })
  @geese.size - 1
}

pub spec fn Flock.lives_here(self, id: GooseId) -> Bool {
  id < @geese.size and not @geese[id].is_retired
}

// Returns the geese who live on the pond now, in the order that they joined.
pub fn Flock.residents(self) -> List<GooseId> {
  claim every id in result { id < @geese.size }
  claim every id: GooseId { result.has(id) == @lives_here(id) }
  claim every later in 0..result.size {
    every at in 0..later { result[at] < result[later] }
  }

  var residents = List<GooseId>()
  for id, goose in @geese {
    if not goose.is_retired { residents.push(id) }
  }

  residents
}

pub fn Flock.name(self, id: GooseId) -> Str { @geese[id].name }

pub fn Flock.find(self, name: Str) -> GooseId? {
  @geese.find_where(goose => goose.name.equals_no_case_ascii(name))
}

fn Flock.parents_of(self, id: GooseId) -> List<GooseId> { @parents.get(id) else [] }

spec fn is_child(parents: Map<GooseId, List<GooseId>>, child: GooseId, parent: GooseId) -> Bool {
  parents.get(child) is some(its_own) and its_own.has(parent)
}

// Says whether one is the other's parent, child, brother or sister. One shared parent is enough.
pub fn Flock.are_kin(self, one: GooseId, other: GooseId) -> Bool {
  claim result
    == (is_child(@parents, one, other) or is_child(@parents, other, one) or any parent: GooseId {
      is_child(@parents, one, parent) and is_child(@parents, other, parent)
    })

  @parents_of(one).has(other)
    or @parents_of(other).has(one)
    or @parents_of(one).any(parent => @parents_of(other).has(parent))
}

// Both birds have hatched already, so no later hatching can make them kin.
pub spec fn Flock.are_unrelated(self, one: GooseId, other: GooseId) -> Bool {
  one < @geese.size and other < @geese.size and not @are_kin(one, other)
}

// Each bird of the earlier flock has kept its belief and its parents, and none has come out of
// retirement.
pub spec fn Flock.follows_from(self, earlier: Flock) -> Bool {
  @geese.size >= earlier.geese.size and every id, goose in earlier.geese {
    @geese[id].creed == goose.creed
      and @parents.get(id) == earlier.parents.get(id)
      and if goose.is_retired { @geese[id].is_retired }
  }
}

pub spec fn Flock.has_no_married_kin(self) -> Bool {
  every id, goose in @geese {
    if goose.mate is some(mate) { @are_unrelated(id, mate) }
  }
}

// Each married bird lives on the pond, and is its mate's mate.
pub spec fn Flock.has_mutual_marriages(self) -> Bool {
  every id, goose in @geese {
    if goose.mate is some(mate) {
      not goose.is_retired and @lives_here(mate) and @geese[mate].mate == id
    }
  }
}

// Nobody has married, and a marriage has ended just if one of the two has retired.
pub spec fn Flock.parts_only_by_retirement(self, earlier: Flock) -> Bool {
  every id, goose in @geese {
    if id < earlier.geese.size
        and earlier.geese[id].mate is some(mate)
        and not goose.is_retired
        and @lives_here(mate) {
      goose.mate == mate
    } else {
      goose.mate is none
    }
  }
}

fn Flock.part(edit self, id: GooseId) {
  mate = @geese[id].mate else return
  @geese[mate].mate = none
  @geese[id].mate = none
}

// Any earlier marriage of either bird ends.
pub fn Flock.marry(edit self, one: GooseId, other: GooseId) {
  claim if (old self).has_no_married_kin() and (old self).are_unrelated(one, other) {
    @has_no_married_kin()
  }

  claim if (old self).has_mutual_marriages() {
    every id, goose in old @geese {
      is_left = goose.mate == one or goose.mate == other
      @geese[id].mate
        == if id == one {
          other
        } else if id == other {
          one
        } else if is_left {
          none
        } else {
          goose.mate
        }
    }
  }

  @part(one)
  @part(other)
  @geese[one].mate = other
  @geese[other].mate = one
}

// If the pond is full, retires its eldest goose and returns that goose.
pub fn Flock.make_room(edit self) -> GooseId? {
  residents = @residents()
  if residents.size < pond_capacity { return none }

  eldest: GooseId = try residents.min_by(id => @geese[id].hatch_year)
  @part(eldest)
  @geese[eldest].is_retired = true
  eldest
}
