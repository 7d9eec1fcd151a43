import random
import ./almanac
import ./court { CaseId }
import ./game { Game, hear_cases, turn_season }
import ./helpers
import ./players { Player }

// Returns the lines of `why NAME` that give each feud's total, and each grudge's weight and case.
fn Player.feuds(edit self, name: Str) -> Text {
  lines = @enter("why {name}").lines.filter(line => {
    line.contains("(grudges ") or line.contains(", under ruling")
  })

  lines.map(line => "{line.cut(':').0.trim().replace("  ", " ")}").join("; ")
}

// Returns each grudge that the record has ever had for the bird, as its case and its weight.
fn Game.ever_held_by(self, holder: GooseId) -> List<(CaseId, Int)> {
  var held = List<(CaseId, Int)>()
  for id, case in @court.cases {
    for grudge in case.verdicts.flat_map(verdict => verdict.grudges) {
      if grudge.holder == holder { held.push((id, grudge.weight)) }
    }
  }

  held
}

test "a gosling doesn't resent verdicts for the reason that it believes in, though its mother does" {
  var player = Player(49)
  news = player.reply("1, 1, next")
  expect player.reply("why dot").contains("Dot holds no grudges")
  expect player.feuds("agnes")
    == "Agnes won't follow Maud (grudges 3); 2 Case 3, under ruling 1; 1 Case 5, under ruling 1"

  expect news.contains("Dot believes in 'older'") and not news.contains("taught all")
}

test "a gosling who passes over some of its mother's grudges takes on the rest" {
  var player = Player(281)
  news = player.reply("1, 1, next")
  expect player.feuds("norbert") == "Norbert resents Winifred (grudges 1); 1 Case 6, under ruling 2"

  expect news.contains("Norbert believes in 'older'") and not news.contains("taught all")
}

test "a gosling with none to pass over is taught all its mother's grudges" {
  var player = Player(207)
  news = player.reply("1, next")
  expect player.feuds("norbert")
    == "Norbert resents Maud (grudges 1); 1 Case 2, under ruling 1; Norbert won't follow Hector (grudges 2); 1 Case 3, under ruling 1; 1 Case 4, under ruling 1"

  expect news.contains("believes in 'please', and has been taught all his mother's grudges.")
}

test "a gosling inherits from a mother who retires as it hatches" {
  var player = Player(1403)
  news = player.reply("1, 1, 1, next, next, 1, fly, 1, 1, next, next")
  expect news.contains("Maud, as eldest, retires to the vicarage lawn. GOSLINGS for Maud.")
  expect news.contains("Dot believes in 'older', and has been taught all her mother's")
  expect player.feuds("dot")
    == "Dot resents Hector (grudges 1); 1 Case 20, under ruling 2; Dot won't follow Clive (grudges 4); 2 Case 5, under rulings 2 and 3; 2 Case 11, under rulings 2 and 3; Dot won't follow Winifred (grudges 3); 3 Case 8, under rulings 2 and 3"

  answer = player.reply("why dot")
  expect answer.contains("Ruling 2: the") and answer.contains("Ruling 3: the")

  // Those grudges end when their cases are reheard.
  helpers.rule_through_season(edit player.game())
  player.game().overturn([1])
  helpers.rule_through_season(edit player.game())
  expect not player.reply("why dot").contains("heard from Maud")
}

test "a retiring mother's grudges are passed over like any other's" {
  var player = Player(2261)
  news = player.reply("1, 1, next, next, 1, 1, fly, next, next")
  expect news.contains("Maud, as eldest, retires to the vicarage lawn. GOSLINGS for Maud.")
  expect player.feuds("norbert")
    == "Norbert resents Hector (grudges 1); 1 Case 5, under ruling 1; Norbert resents Dot (grudges 1); 1 Case 20, under ruling 1"

  expect news.contains("Norbert believes in 'louder'") and not news.contains("taught all")
}

test "every gosling begins with what its mother held, whoever retires, and the news is true" (
  seed: u16,
) {
  set_time_limit(120s)
  var game = Game(seed), whim = random.new(seed)
  while game.date.year <= 8 {
    helpers.judge_by_whim(edit game, edit whim)
    before = game.ledger().entries
    :season_began(date, happenings) = turn_season(edit game) else panic("no season began")
    for happening in happenings {
      :goslings(mother, gosling) = happening else continue
      creed = game.flock.geese[gosling].creed
      hers = before.filter(entry => entry.grudge.holder == mother)
      taught = hers.filter(entry => {
        game.court.cases[entry.case].verdicts.last()?.decision.reason != creed
      })

      kept = taught.filter(entry => not happenings.has(:retirement(entry.against)))
      heirlooms = game.ledger().entries.filter(entry => entry.grudge.holder == gosling)
      expect heirlooms.map(entry => (entry.case, entry.against, entry.grudge.weight))
        == kept.map(entry => (entry.case, entry.against, entry.grudge.weight))

      expect heirlooms.all(entry => entry.grudge.role == :heir(mother))
      expect game.ever_held_by(gosling) == kept.map(entry => (entry.case, entry.grudge.weight))
      expect game.ledger().entries.filter(entry => entry.grudge.holder != gosling)
        == before.filter(entry => {
          [entry.grudge.holder, entry.against].all(id => not happenings.has(:retirement(id)))
        })

      news = almanac.describe(happening, game.flock, date.season)
      expect news.contains("taught all") == (taught == hers)
    }

    hear_cases(edit game)
  }
}
