// What geese quarrel about. Chance picks the birds, the subject and the circumstances, and the rest
// of the facts are read off the two birds.
import random { Rng }
import ./calendar { Date, Season }
import ./evidence { Fact, Facts, Reason, Side }
import ./flock { Flock, Goose, GooseId }

// `stakes` is how much it hurts to lose the thing, and `ounces` is what the winner gains by eating
// it.
pub table Thing | title: Str                 | stakes: Int | ounces: Int {
  rock          | "the sunny rock"           | 2           | 0
  pondweed      | "some pondweed"            | 1           | 2
  puddle        | "a puddle"                 | 1           | 0
  nest          | "the good nest site"       | 2           | 0
  slipway       | "right of way on the bank" | 1           | 0
  postman       | "first go at the postman"  | 2           | 0
  shade         | "the shade of the willow"  | 2           | 0
  snail         | "a snail"                  | 1           | 1
  glove         | "a lost glove"             | 1           | 0
  windfall      | "a windfall apple"         | 2           | 4
  stubble       | "the barley stubble"       | 2           | 3
  outflow       | "the warm outflow pipe"    | 2           | 0
  green         | "the eighteenth green"     | 1           | 2
  lounger       | "a sun lounger"            | 2           | 0
  tussock       | "the last dry tussock"     | 2           | 0
  sandwich      | "part of the sandwich"     | 2           | 8
}

table things_in(season: Season) -> List<Thing> {
  :spring => [:rock, :pondweed, :puddle, :nest, :slipway, :postman]
  :summer => [:rock, :pondweed, :shade, :snail, :slipway, :postman]
  :autumn => [:rock, :pondweed, :puddle, :glove, :windfall, :stubble]
  :winter => [:outflow, :green, :lounger, :puddle, :snail]
}

pub type Subject = thing(Thing) | spouse(GooseId)

pub fn Subject.stakes(self) -> Int {
  claim 1 <= result <= 2

  match self {
    :thing(thing) => thing.stakes
    :spouse(_) => 2
  }
}

pub data Quarrel {
  claimant: GooseId,
  respondent: GooseId,
  subject: Subject,
  facts: Facts,
  date: Date,
}

pub fn Quarrel.party(self, side: Side) -> GooseId {
  if side is :claimant { @claimant } else { @respondent }
}

// A husband or a wife is no kin to either party, so any verdict, at any hearing, may marry them.
pub spec fn Quarrel.is_decent(self, flock: Flock) -> Bool {
  if @subject is :spouse(prize) {
    flock.are_unrelated(prize, @claimant) and flock.are_unrelated(prize, @respondent)
  }
}

// Says whether a reason is true of one bird against another, or none if that's left to chance.
spec fn is_true_of(reason: Reason, one: Goose, other: Goose) -> Bool? {
  match reason {
    :older => one.hatch_year < other.hatch_year
    :heavier => one.ounces / 16 > other.ounces / 16
    :louder => one.decibels > other.decibels
    :eggs => one.eggs > other.eggs
    :goslings => one.goslings > other.goslings
    :limp => one.has_limp and not other.has_limp
    :flooded => one.is_flooded and not other.is_flooded
    :guest => one.is_guest and not other.is_guest
    :turn => one.lost_last_time and not other.lost_last_time
    :first | :sitting | :bitten | :please | :witness | :upset => none
  }
}

// Whatever chance brings, each fact about the birds themselves favors the bird that it's true of.
spec fn describes(facts: Facts, claimant: Goose, respondent: Goose) -> Bool {
  every reason: Reason {
    if is_true_of(reason, claimant, respondent) is some(is_true) {
      facts.favors(reason, :claimant) == is_true
        and is_true_of(reason, respondent, claimant) == facts.favors(reason, :respondent)
    }
  }
}

spec fn Quarrel.is_truthful(self, flock: Flock) -> Bool {
  flock.geese.get(@claimant) is some(claimant)
    and flock.geese.get(@respondent) is some(respondent)
    and describes(@facts, claimant, respondent)
}

const circumstances: List<Reason> = [:first, :sitting, :bitten, :please, :witness, :upset]

// The bird with the higher measure has the reason on its side.
fn measure(goose: Goose, reason: Reason) -> Int {
  match reason {
    :older => -goose.hatch_year
    :heavier => goose.pounds()
    :louder => goose.decibels
    :eggs => goose.eggs
    :goslings => goose.goslings
    :limp => if goose.has_limp { 1 } else { 0 }
    :flooded => if goose.is_flooded { 1 } else { 0 }
    :guest => if goose.is_guest { 1 } else { 0 }
    :turn => if goose.lost_last_time { 1 } else { 0 }
    :first | :sitting | :bitten | :please | :witness | :upset => 0
  }
}

fn compare(claimant: Goose, respondent: Goose) -> Facts {
  claim describes(result, claimant, respondent)

  var facts = Facts {}
  for at, reason in Reason.all {
    invariant every other: Reason {
      facts.favors(other, :claimant)
          == (Reason.all[..at].has(other) and measure(claimant, other) > measure(respondent, other))
        and facts.favors(other, :respondent)
          == (Reason.all[..at].has(other) and measure(claimant, other) < measure(respondent, other))
    }

    lead = measure(claimant, reason) - measure(respondent, reason)
    if lead > 0 {
      facts.by_reason[reason] = Fact { side: :claimant, margin: lead }
    }

    if lead < 0 {
      facts.by_reason[reason] = Fact { side: :respondent, margin: -lead }
    }
  }

  facts
}

// Each bird gets one circumstance of its own, so that there's something to be said for either.
fn gather_facts(claimant: Goose, respondent: Goose, edit rng: Rng) -> Facts {
  claim describes(result, claimant, respondent)

  var facts = compare(claimant, respondent)
  drawn = rng.sample(circumstances, 2)
  for at, side in Side.all {
    facts.by_reason[drawn[at]] = Fact { side, margin: rng.between(1, 9) }
  }

  facts
}

// Every game begins with Maud v. Pickle.
pub fn opening(flock: Flock) -> Quarrel {
  claim result.is_truthful(flock)

  var facts = compare(flock.geese[0], flock.geese[1])
  facts.by_reason[:first] = Fact { side: :respondent, margin: 2 }
  Quarrel { claimant: 0, respondent: 1, subject: :thing(:rock), facts, date: Date {} }
}

fn stage(
  flock: Flock,
  claimant: GooseId,
  respondent: GooseId,
  subject: Subject,
  date: Date,
  edit rng: Rng,
) -> Quarrel {
  facts = gather_facts(flock.geese[claimant], flock.geese[respondent], edit rng)
  Quarrel { claimant, respondent, subject, facts, date }
}

pub fn draw_over(thing: Thing, flock: Flock, date: Date, edit rng: Rng) -> Quarrel {
  claim result.is_truthful(flock) and result.subject == :thing(thing)

  pair = rng.sample(flock.residents(), 2)
  stage(flock, pair[0], pair[1], :thing(thing), date, edit rng)
}

// An unmarried adult claims a bird of the other sex, from its mate or else from another suitor.
// Neither party may be that bird's kin. Returns none if no such case can be made of the birds
// drawn.
fn draw_courtship(flock: Flock, date: Date, edit rng: Rng) -> Quarrel? {
  claim if flock.has_no_married_kin() and result is some(quarrel) { quarrel.is_decent(flock) }

  adults = flock.residents().filter(id => flock.geese[id].hatch_year < date.year)
  singles = adults.filter(id => flock.geese[id].mate is none)
  suitor = try rng.choice(singles)
  sex = flock.geese[suitor].sex
  prize = try rng.choice(
    adults.filter(id => flock.geese[id].sex != sex and not flock.are_kin(id, suitor))
  )
  other_suitors = singles.filter(
    id => id != suitor and flock.geese[id].sex == sex and not flock.are_kin(prize, id)
  )
  rival = try (flock.geese[prize].mate else rng.choice(other_suitors))
  stage(flock, suitor, rival, :spouse(prize), date, edit rng)
}

pub fn draw(flock: Flock, date: Date, edit rng: Rng) -> Quarrel {
  claim if flock.has_no_married_kin() { result.is_decent(flock) }
  claim result.is_truthful(flock)

  courtship_odds = if date.season is :spring { 4 } else { 12 }
  if rng.below(courtship_odds) == 0 and draw_courtship(flock, date, edit rng) is some(quarrel) {
    return quarrel
  }

  things = things_in(date.season)
  thing = things[rng.below(things.size)]
  draw_over(thing, flock, date, edit rng)
}
