// Works out what a command would come to on today's pond. Nothing here changes or prints anything.
import ./commands { Command, Inquiry, Nominee, Target }
import ./court { RulingId }
import ./evidence { Reason }
import ./flock { GooseId }
import ./game { Choice, Game }

// A change to the pond, or the end of the session, which has been checked and can be carried out.
pub type Order =
  | rule(Choice)
  | overturn(List<RulingId>)
  | moot(List<RulingId>)  // This opens a moot, or adds to the one that's open.
  | adopt
  | drop
  | lead(GooseId?)
  | end_season
  | quit

// A proposal to overturn becomes an order only if the next line is yes.
pub type Meaning = inquiry(Inquiry) | proposal(List<RulingId>) | order(Order)

// Why the clerk won't take a command.
pub type Denial =
  | no_case
  | no_such_choice
  | favors_neither
  | favors_other(GooseId)
  | barred(RulingId)
  | not_standing(number: Int)
  | no_ruling_named
  | nothing_overturned
  | no_moot
  | adoption_waits
  | counsel_waits
  | leader_waits
  | unknown_bird
  | retired_bird(GooseId)
  | season_waits
  | parties_waiting
  | not_autumn
  | would_leave_bird
  | flock_gone
  | too_late

// `proposed` has the rulings that the line before this one proposed to overturn, if it did.
pub fn interpret(command: Command, game: Game, proposed: [RulingId]) -> Meaning {
  match command {
    :ask(:counsel) => counsel(game)
    :ask(inquiry) => :inquiry(inquiry)
    :pick(number) => :order(:rule(choice_numbered(game, number)))
    :give(reason, winner) => :order(:rule(choice_in_words(game, reason, winner)))
    :overturn(target) if not game.is_moot => :proposal(rulings_named(game, target))
    :overturn(target) | :moot(target) => :order(:moot(rulings_named(game, target)))
    :yes if not proposed.is_empty() => :order(:overturn(proposed))
    :yes | :no => fail Denial.nothing_overturned
    :adopt | :drop if not game.is_moot => fail Denial.no_moot
    :adopt if game.has_rehearing_waiting() => fail Denial.adoption_waits
    :adopt => :order(:adopt)
    :drop => :order(:drop)
    :lead(nominee) => lead(game, nominee)
    :next => next(game)
    :fly => fly(game)
    :quit => :order(:quit)
  }
}

fn choice_numbered(game: Game, number: Int) -> Choice {
  id = game.case_at_bench() else fail Denial.no_case
  choices = game.choices(id)
  if not 1 <= number <= choices.size { fail Denial.no_such_choice }
  choices[number - 1]
}

fn choice_in_words(game: Game, reason: Reason, named: GooseId?) -> Choice {
  id = game.case_at_bench() else fail Denial.no_case
  quarrel = game.court.cases[id].quarrel
  fact = quarrel.facts.by_reason.get(reason) else fail Denial.favors_neither
  favored = quarrel.party(fact.side)
  if named is some(winner) and winner != favored { fail Denial.favors_other(favored) }
  if game.court.book.bar(quarrel.facts, fact.side, reason) is some(bar) { fail Denial.barred(bar) }
  Choice { winner: fact.side, reason }
}

fn rulings_named(game: Game, target: Target) -> List<RulingId> {
  rulings = match target {
    :reason(reason) => game.court.book.standing_for(reason)
    :numbers(numbers) => {
      standing = game.court.book.standing()
      if numbers.find_where(number => not standing.any(id => id + 1 == number)) is some(at) {
        fail Denial.not_standing(numbers[at])
      }

      standing.filter(id => numbers.has(id + 1))
    }
  }

  if game.is_over { fail Denial.too_late }
  if rulings.is_empty() { fail Denial.no_ruling_named }
  rulings
}

fn counsel(game: Game) -> Meaning {
  if game.is_over { fail Denial.too_late }
  if game.has_rehearing_waiting() { fail Denial.counsel_waits }
  :inquiry(:counsel)
}

fn lead(game: Game, nominee: Nominee) -> Meaning {
  if game.is_over { fail Denial.too_late }
  if game.is_moot { fail Denial.leader_waits }
  leader: GooseId? = match nominee {
    :unknown => fail Denial.unknown_bird
    :goose(id) if game.flock.geese[id].is_retired => fail Denial.retired_bird(id)
    :goose(id) => id
    :nobody => none
  }

  // Naming the bird who is already named would change nothing, so it's no order.
  if leader == game.leader { :inquiry(:who_leads) } else { :order(:lead(leader)) }
}

fn check_season_can_end(game: Game) {
  if game.is_over { fail Denial.flock_gone }
  if game.is_moot { fail Denial.season_waits }
  if game.case_at_bench() is not none { fail Denial.parties_waiting }
}

// Only `fly` will leave a bird behind, so that a hasty `next` can't end the game.
fn next(game: Game) -> Meaning {
  check_season_can_end(game)
  if game.date.season is :autumn and not game.flight().left_behind.is_empty() {
    fail Denial.would_leave_bird
  }

  :order(:end_season)
}

fn fly(game: Game) -> Meaning {
  check_season_can_end(game)
  if game.date.season is not :autumn { fail Denial.not_autumn }
  :order(:end_season)
}
