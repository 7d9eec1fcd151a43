import random
import ./helpers { said }

test "a moot that changes nothing says so" {
  all_go = "everyone could go, and nobody would be left."
  expect said((edit page) => show(edit page, Game(1), Game(1)))
    == "THE MOOT, compared with the real pond No refusal would end. No refusal would begin. No mate would differ. If the flock flew today: Before: {all_go} After: {all_go}"
}

// Returns the names in the sentence that begins with these words, if there is one.
fn names_after(text: Str, words: Str) -> List<Text> {
  list = (text.cut_text(words).1 else "").cut('.').0
  list.words().map(word => "{word.trim_chars(",")}").filter(word => word != "and")
}

test "the comparison gives every refusal, mate and bird left behind that differs, and no other" (
  seed: u16,
) {
  set_time_limit(120s)
  real = helpers.eventful_game(seed)
  if real.is_over { return }

  var moot = copy real, whim = random.new(seed)
  moot.open_moot()
  moot.overturn(whim.sample(moot.court.book.standing(), 2))
  helpers.judge_by_whim(edit moot, edit whim)
  text = said((edit page) => show(edit page, real, moot))
  before = real.ledger()
  after = moot.ledger()
  birds = real.flock.residents()
  for id in birds {
    name = real.flock.name(id)
    forgiven = birds.filter(ahead => before.total(id, ahead) >= 2 and after.total(id, ahead) < 2)
    refused = birds.filter(ahead => before.total(id, ahead) < 2 and after.total(id, ahead) >= 2)
    for (stance, ids) in [("would follow", forgiven), ("wouldn't follow", refused)] {
      expect names_after(text, "{name} {stance}") == ids.map(ahead => "{real.flock.name(ahead)}")
    }

    [was, now] = [real.flock, moot.flock].map(flock => {
      if flock.geese[id].mate is some(mate) { "married to {flock.name(mate)}" } else { "single" }
    }) else panic("there are two ponds")

    expect text.contains("{name} would be {now}, instead of {was}.") == (was != now)
    for (label, game) in [("Before:", real), ("After:", moot)] {
      expect names_after(text, label).has(name) == game.flight().left_behind.has(id)
    }
  }
}
