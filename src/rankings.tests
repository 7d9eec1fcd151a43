// How every screen words a ruling whose ranking has been reversed.
import random
import ./counsel
import ./court { RulingId }
import ./evidence { Reason }
import ./game { Game, hear_cases, turn_season }
import ./helpers { said }
import ./page
import ./players { Player, play }
import ./statutes
import ./why

// Ruling 15 has just put 'goslings' above 'upset', which ruling 12 had put the other way.
fn broken_circle() -> Player {
  play(
    872,
    "first, upset, older, next, next, first, next, louder, next, eggs, turn, upset, turn, next, goslings, turn, upset, next, goslings, turn, next, goslings",
  )
}

// Words a ruling as the player should see it, by trying each of its rankings on the geese.
fn Game.wording_of(self, id: RulingId) -> Text {
  ruling = @court.book.rulings[id]
  if ruling.outranks.is_empty() { return ruling.reason.law }

  rivals = page.listed(ruling.outranks.map(low => "'{low.name}'"))
  var text = "{ruling.reason.law}, even against {rivals}"
  if not ruling.is_standing { return text }

  for low in ruling.outranks {
    clash = helpers.facts_of([ruling.reason], [low])
    decision = @court.book.decide(clash) else panic("a standing ruling ranks the pair")
    if decision.reason == ruling.reason { continue }
    latest = decision.grounds[decision.grounds.size - 1]
    text.add(" [no longer holds against '{low.name}', because of ruling {latest + 1}]")
  }

  text
}

fn Game.check_rankings_shown(self) {
  standing = @court.book.standing()
  list = said((edit page) => statutes.show_laws(edit page, self))
  for id in standing { expect list.contains("{id + 1} {@wording_of(id)} (") }

  others = said((edit page) => {
    for id in 0..@court.book.rulings.size { why.explain_ruling(edit page, self, id) }
    for reason in Reason.all { why.explain_reason(edit page, self, reason) }
    why.explain_v(edit page, self)
    statutes.show_queue(edit page, self, standing)
    counsel.show(edit page, self)
  })

  var shown = Set<RulingId>()
  for entry in others.split_text("Ruling ")[1..] {
    id = RulingId((entry.cut(':').0.to_int() else panic("a ruling has a number")) - 1)
    expect entry.cut('.').0 == "{id + 1}: {@wording_of(id)}"
    shown.add(id)
  }

  expect shown.size == @court.book.rulings.size
}

test "a ranking that was reversed is marked, for as long as it doesn't hold" {
  var player = broken_circle()
  marked = "even against 'louder' and 'goslings' [no longer holds against 'goslings', because of ruling 15]"
  for line in ["laws", "why goslings", "why upset", "why ruling 12", "why 29", "overturn 12"] {
    reply = player.reply(line)
    expect reply.contains(marked) and reply.count("no longer holds") == 1
  }

  expect not player.reply("no, moot 15, laws").contains("no longer holds")
  expect player.reply("drop, laws").contains(marked)

  fallen = player.reply("overturn 12, yes, why ruling 12")
  expect fallen.contains("since overturned") and not fallen.contains("no longer holds")
}

// Most games have broken a circle within five years.
test "a ranking in a standing ruling is marked just if the geese don't obey it" (seed: u16) {
  set_time_limit(120s)
  var game = Game(seed), whim = random.new(seed)
  helpers.judge_by_whim(edit game, edit whim)
  for season in 1..=30 {
    _ = turn_season(edit game)
    hear_cases(edit game)
    helpers.judge_by_whim(edit game, edit whim)
    if season % 15 == 0 { game.check_rankings_shown() }
  }
}
