import random
import ./game { hear_cases, turn_season }
import ./helpers { said }
import ./players { Player, expect_same_game, losing_autumn, player_under_way }

// Reads the choices off the page, and returns the reason that has the fewest marks, then the least
// resentment, then the lowest number.
fn mildest_on_page(page: Page) -> Text {
  var choices = List<(Int, Int, Int, Text)>()
  for line in page.lines {
    words = line.words().map(word => word.trim_chars(",").trim_chars("!"))
    if words is [number, reason, ..]
        and number.to_int() is some(n)
        and line.starts_with("  ")
        and Reason.from_name(reason) is not none {
      choices.push((0, 0, n, "{reason}"))
    } else if edit choices.last() is some(choice) {
      choice.0 += line.count("!")
      choice.1 += words.sum(word => word.strip_prefix("+")?.to_int() else 0)
    }
  }

  (choices.sorted().first() else panic("there's always a choice")).3
}

// Returns how many birds `why v` leaves out of its drawing, and how many marks `grudges` shows.
fn Player.figures_on_page(edit self) -> (Int, Int) {
  drawing = @reply("why v").cut_text("That leaves out").0.words().list()
  left = @game().flock.residents().count(id => not drawing.has(@game().flock.name(id)))
  (left, @reply("grudges").cut_text("At 2 or more").0.count("!"))
}

fn figures_in_words(left: Int, refusals: Int) -> Text {
  "{left} {if left == 1 { "bird" } else { "birds" }} left behind, {refusals} refusal{if refusals == 1 { "" } else { "s" }}"
}

// Does the clerk's work by typing moots and reading the pages. Returns the lines that he should
// give for each ruling that helps, best first.
fn Player.counsel_by_hand(edit self) -> List<Text> {
  today = @figures_on_page()
  var helpful = List<(Int, Int, Int, Int, Text)>()
  for ruling in @game().court.book.standing() {
    var tried = copy self, reasons = List<Text>()
    var transcript = tried.reply("moot {ruling + 1}")
    while tried.game().case_at_bench() is some(id) {
      reason = mildest_on_page(tried.enter("look"))
      reasons.push("'{reason}' in case {id + 1}")
      transcript.add(tried.reply(reason))
    }

    (left, refusals) = tried.figures_on_page()
    if left > today.0 or (left == today.0 and refusals >= today.1) { continue }
    held = transcript.lower_ascii().count("rehearing of case")
    chosen = if reasons.is_empty() {
      "No case would come to you."
    } else {
      "The clerk chose {page.listed(reasons)}."
    }

    words = "Ruling {ruling + 1}: {record.ruling_text(@game(), ruling)}. If overturned: {figures_in_words(left, refusals)}, {held.with_noun("rehearing", "rehearings")}. {chosen}"
    helpful.push((left, refusals, held, ruling, words))
  }

  helpful.sorted().map(entry => entry.4)
}

test "counsel gives the best three rulings to overturn, and the first saves the flock" {
  var player = losing_autumn()
  expect player.reply("counsel").starts_with(
    [
      "COUNSEL. If the flock flew today: 1 bird left behind, 27 refusals.",
      "Ruling 5: {record.ruling_text(player.game(), 4)}.",
      "If overturned: 0 birds left behind, 23 refusals, 8 rehearings.",
      "The clerk chose 'louder' in case 11, 'goslings' in case 20 and 'louder' in case 22.",
      "Ruling 6: {record.ruling_text(player.game(), 5)}.",
      "If overturned: 0 birds left behind, 26 refusals, 2 rehearings.",
      "The clerk chose 'witness' in case 31 and 'heavier' in case 37.",
      "Ruling 2: {record.ruling_text(player.game(), 1)}.",
      "If overturned: 0 birds left behind, 26 refusals, 8 rehearings.",
      "The clerk chose 'older' in case 15, 'louder' in case 21, 'sitting' in case 27, 'louder' in case 29 and 'older' in case 34.",
      "To try one for yourself, type: moot 5 >",
    ].join(" ")
  )

  expect player.reply("moot 5, louder, goslings, louder").contains("After: everyone could go")
  expect player.reply("grudges").cut_text("At 2 or more").0.count("!") == 23
}

test "a ruling helps if it only ends a refusal, and in a moot counsel starts from the moot's pond" {
  var player = Player(3729)
  advice = player.reply(
    "louder, heavier, older, heavier, eggs, next, heavier, next, fly, next, next, counsel"
  )
  expect advice.contains("today: 1 bird left behind, 24 refusals. Ruling 4: the")
  expect advice.contains(
    "1 bird left behind, 23 refusals, 3 rehearings. The clerk chose 'louder' in case 10. To try"
  )
  expect advice.count("If overturned") == 1

  expect player.reply("moot 4, louder, counsel").contains(
    "today: 1 bird left behind, 23 refusals. The clerk found none that helps by this method"
  )
}

test "counsel is given at a first hearing, but not at a real rehearing" {
  var player = Player(11)
  advice = player.reply("counsel")
  expect advice.contains("today: 0 birds left behind, 0 refusals. The clerk found none")
  expect advice.ends_with("> Your ruling in case 1? Type a number, or help.")
  expect player.reply("eggs, overturn 1, yes, counsel").starts_with("The clerk gives no counsel")
}

test "counsel is the same whoever is named" {
  var player = losing_autumn()
  advice = player.reply("counsel")
  for id in player.game().flock.residents() {
    expect player.reply("lead {player.game().flock.name(id)}, counsel") == advice
  }
}

test "counsel is what I would get by trying each moot myself, and leaves no trace" (
  seed: u16,
  seasons_first: u8,
  is_in_moot: Bool,
) {
  set_time_limit(120s)
  var whim = random.new(seed), player = player_under_way(seed, edit whim)
  for _ in 0..seasons_first % 8 {
    helpers.judge_by_whim(edit player.game(), edit whim)
    _ = player.game().take_news()  // Or the first moot would announce these verdicts with its own.
    _ = player.enter("next")
  }

  if is_in_moot { _ = player.enter("moot {player.any_ruling(edit whim)}") }
  while player.game().has_rehearing_waiting() { _ = player.rule_by_whim(edit whim) }

  before = copy player
  (left, refusals) = player.figures_on_page()
  best = player.counsel_by_hand().first_items(3).join(" ")
  rest = if best.is_empty() { "The clerk found none" } else { "{best} To try" }
  expect player.reply("counsel")
    .starts_with("COUNSEL. If the flock flew today: {figures_in_words(left, refusals)}. {rest}")
  expect_same_game(player, before)
}

// No simple player lasts this long, so the scripts can't reach this size in the built program.
test "the clerk can advise on 1,000 cases and 100 standing rulings" {
  set_time_limit(120s)
  var game = Game(1), whim = random.new(1)
  helpers.judge_by_whim(edit game, edit whim)
  while game.court.cases.size < 1000 or game.court.book.standing().size < 100 {
    _ = turn_season(edit game)
    hear_cases(edit game)
    helpers.judge_by_whim(edit game, edit whim)
  }

  expect said((edit page) => show(edit page, game)).count("If overturned:") == 3
}
