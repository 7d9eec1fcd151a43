import random
import ./court { RulingId }
import ./evidence { Side }
import ./game { Game, hear_cases, turn_season }
import ./helpers { latest_grounds, said, spelled }
import ./players { Player, play }
import ./record
import ./why { explain_case, explain_goose }

// A plain model of the pond's marriages, which follows the news one item at a time.
data Gossip {
  mates: Map<GooseId, GooseId> = Map.of_pairs([(0, 3), (3, 0), (2, 5), (5, 2)]),
  retired: List<GooseId> = [],
  stories: Map<GooseId, Story> = Map(),               // How each bird came to be as it is today.
  partings: Map<(CaseId, Size), List<Text>> = Map(),  // What each hearing has to announce.
}

data Story { words: Text, rulings: List<RulingId> = [] }

fn Gossip.hear_of_retirement(edit self, flock: Flock, bird: GooseId) {
  @retired.push(bird)
  mate = @mates.swap_remove(bird) else return
  _ = @mates.swap_remove(mate)
  @stories[mate] = Story { words: "single since {flock.name(bird)} retired." }
}

fn Gossip.hear_of_verdict(edit self, game: Game, id: CaseId, hearing: Size) {
  case = game.court.cases[id]
  :spouse(prize) = case.quarrel.subject else return
  verdict = case.verdicts[hearing]
  winner = case.winner(verdict)
  is_upheld = hearing > 0 and case.winner(case.verdicts[hearing - 1]) == winner
  is_too_late = @retired.has(winner) or @retired.has(prize)
  if is_upheld or is_too_late or @mates.get(winner) == prize { return }

  rulings = verdict.decision.grounds
  kind = if hearing == 0 { "the first hearing" } else { "a rehearing" }
  when =
    "{kind} of case {id + 1}, in the {verdict.date.text()}, under {spelled("ruling", rulings)}."
  for (bird, spouse) in [(winner, prize), (prize, winner)] {
    name = game.flock.name(bird)
    if @mates.swap_remove(bird) is some(former) {
      _ = @mates.swap_remove(former)
      left = game.flock.geese[former]
      @stories[former] = Story {
        words: "single since {name} left {left.sex.them} at {when}",
        rulings,
      }

      if former != case.loser(verdict) {
        @partings.get_or_insert((id, hearing), [])
          .push("{name} has left {left.name}, who is single")
      }
    }

    @mates[bird] = spouse
    @stories[bird] = Story { words: "married to {game.flock.name(spouse)} since {when}", rulings }
  }
}

fn Gossip.check_hearing(self, text: Str, id: CaseId, hearing: Size) {
  partings = @partings.get((id, hearing)) else []
  expect text.count("has left") == partings.size and partings.all(line => text.contains(line))
}

// Takes in the game's news, and checks each announcement.
fn Gossip.catch_up(edit self, edit game: Game) {
  for news in game.take_news() {
    match news {
      :flight(_) | :leader_retired(_) => {}
      :season_began(_, happenings) => for happening in happenings {
        if happening is :retirement(bird) { @hear_of_retirement(game.flock, bird) }
      }
      :verdict(id, hearing) => {
        @hear_of_verdict(game, id, hearing)
        text = said((edit page) => record.announce_verdict(edit page, game, id, hearing))
        @check_hearing(text, id, hearing)
      }
    }
  }
}

fn Gossip.check_bird(self, game: Game, id: GooseId) {
  goose = game.flock.geese[id]
  expect goose.mate == @mates.get(id)

  text = said((edit page) => explain_goose(edit page, game, id))
  story = if goose.is_retired { none } else { @stories.get(id) }
  expect text.count(" has been ") == if story is none { 0 } else { 1 }
  if story is some(told) { expect text.contains("{goose.name} has been {told.words}") }

  held = game.ledger().entries.filter(entry => entry.grudge.holder == id)
  expect text.contains("holds no grudges") == (held.is_empty() and not goose.is_retired)

  named = held.flat_map(entry => latest_grounds(game, entry.case)) + (story?.rulings else [])
  for ruling in 0..game.court.book.rulings.size {
    expect text.count("Ruling {ruling + 1}: the") == if named.has(ruling) { 1 } else { 0 }
  }
}

// Each pair is a child and one of its parents.
fn are_family(births: [(GooseId, GooseId)], one: GooseId, other: GooseId) -> Bool {
  births.has((one, other))
    or births.has((other, one))
    or births.any(((child, parent)) => child == one and births.has((other, parent)))
}

test "my ruling at a rehearing says who is left single, and why traces that to it" {
  var player = Player(1074)
  reply = player.reply("first, please, turn, overturn 1 2 3, yes, older, first, upset, older")

  parting = "Hector has left Agnes, who is single as of this verdict."
  expect reply.contains("even against 'first'. {parting} REHEARING of case 5:")
  expect not player.reply("older").contains("has left")

  answer = player.reply("why agnes")
  expect answer.contains(
    "Agnes has been single since Hector left her at a rehearing of case 4, in the spring of year 1, under rulings 4 and 7."
  )
  expect answer.contains("Ruling 4: the") and answer.contains("Ruling 7: the")

  [first, second] = player.reply("why 4").split_text("At a rehearing").map(part => "{part}") else {
    panic("the case has been heard twice")
  }

  expect not first.contains("Agnes") and second.contains(parting)
}

test "a first hearing that waited through an overturning can leave a bird single" {
  var player = Player(5037)
  reply = player.reply("first, overturn 1, yes, older")
  expect reply.count("has left") == 1
  expect reply.contains(
    "over Clive (a husband). Maud wins under ruling 2: she is older, by 3 years. Maud has left Hector, who is single"
  )

  hearing = "the first hearing of case 4, in the spring of year 1, under ruling 2."
  for (name, state) in [
    ("Hector", "single since Maud left him at"),
    ("Agnes", "single since Clive left her at"),
    ("Maud", "married to Clive since"),
    ("Clive", "married to Maud since"),
  ] {
    answer = player.reply("why {name}")
    expect answer.contains("{name} has been {state} {hearing}") and answer.contains("Ruling 2: the")
  }

  expect player.reply("why winifred")
    .contains("Winifred has been single since Hector left her at a rehearing of case 2,")
  expect not player.reply("why beryl").contains("Beryl has been")
}

test "a verdict that gives a bird the husband she already has is no part of her story" {
  var player = Player(8747)
  reply = player.reply("heavier, older, louder, overturn 1, yes")
  (before, after) = reply.cut_text("Rehearing of case 5:")
  expect before.contains("Winifred has left Clive, who is single")
  expect after is some(rest) and not rest.contains("has left")

  hearing = "a rehearing of case 4, in the spring of year 1, under ruling 3."
  expect player.reply("why clive").contains("single since Winifred left him at {hearing}")
  expect player.reply("why pickle").contains("married to Winifred since {hearing}")
}

test "one verdict can leave two birds single" {
  var player = Player(847)
  reply = player.reply(
    "eggs, please, overturn 2, yes, overturn 1, yes, first, please, first, next, turn, overturn 3, yes, turn, next, overturn 4, yes, limp"
  )

  expect reply.contains(
    "Winifred wins under ruling 6: she lost last time. Winifred has left Pickle, who is single as of this verdict. Clive has left Beryl, who is single as of this verdict. Rehearing of case 12:"
  )
}

test "why says that a bird is single because its mate retired" {
  var player = play(1403, "1, 1, 1, next, next, 1, fly, 1, 1, next, next")
  expect player.reply("why hector").contains("Hector has been single since Maud retired.")
  expect not player.reply("why maud").contains("Maud has been")
}

test "each marriage that's made or ended is told and traced, and none that wasn't" (seed: u16) {
  set_time_limit(120s)
  var game = Game(seed), whim = random.new(seed), gossip = Gossip {}
  for _ in 0..60 {
    if game.is_over { break }
    if whim.below(6) == 0 {
      game.overturn(whim.sample(game.court.book.standing(), 1))  // A case may be at the bench.
    } else if game.case_at_bench() is not none {
      game.rule(helpers.choice_by_whim(game, edit whim))
    } else {
      game.next_season()
    }

    gossip.catch_up(edit game)
    for id in 0..game.flock.geese.size { gossip.check_bird(game, id) }
  }

  for id in 0..game.court.cases.size {
    text = said((edit page) => explain_case(edit page, game, id))
    for hearing, part in text.split_text("At a rehearing in") {
      gossip.check_hearing(part, id, hearing)
    }
  }
}

test "a gander is never awarded his mother, nor she him" {
  var player = Player(102)
  news = player.reply("1, 1, next")
  expect news.contains("GOSLINGS for Maud. One of them, Norbert, is staying.")
  _ = player.enter("1, next, fly, next")

  maud = 0
  norbert = player.game().flock.find("Norbert") else panic("he has hatched")
  while not player.game().is_over {
    expect player.game().flock.geese[norbert].mate != maud
    helpers.rule_through_season(edit player.game())
    player.game().next_season()
  }

  for case in player.game().court.cases {
    parties = [case.quarrel.claimant, case.quarrel.respondent]
    expect not (parties.has(norbert) and case.quarrel.subject == :spouse(maud))
    expect not (parties.has(maud) and case.quarrel.subject == :spouse(norbert))
  }
}

test "over the generations no bird courts or marries its kin, and no quarrel is lost by that" (
  seed: u16,
) {
  set_time_limit(120s)
  var game = Game(seed), whim = random.new(seed), births = List<(GooseId, GooseId)>()
  helpers.judge_by_whim(edit game, edit whim)
  while game.date.year <= 10 {
    mates = game.flock.geese.map(goose => goose.mate)
    filed = game.court.cases.size
    :season_began(date, happenings) = turn_season(edit game) else panic("no season began")
    for happening in happenings {
      :goslings(mother, gosling) = happening else continue
      births.push((gosling, mother))
      if mates[mother] is some(father) { births.push((gosling, father)) }
    }

    hear_cases(edit game)
    helpers.judge_by_whim(edit game, edit whim)
    extras = happenings.sum(happening => happening.prizes().size)
    expect game.court.cases.size - filed == 4 + date.year / 2 + extras
    for case in game.court.cases[filed..] {
      :spouse(prize) = case.quarrel.subject else continue
      expect Side.all.all(side => not are_family(births, case.quarrel.party(side), prize))
    }

    for id, goose in game.flock.geese {
      expect goose.mate is not some(mate) or not are_family(births, id, mate)
      for other in 0..id {
        expect game.flock.are_kin(id, other) == are_family(births, id, other)
      }
    }
  }
}
