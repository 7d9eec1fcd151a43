// How a moot differs from the real pond. No bird arrives or retires in a moot, so both have the
// same.
import ./flock { Flock, GooseId }
import ./formation { Refusals }
import ./game { Game }
import ./grudges
import ./page { Page }
import ./record

data Differences {
  ended: Refusals,
  begun: Refusals,
  with_other_mates: List<GooseId>,  // This includes a bird who is single on just one of the ponds.
}

spec fn refuses(game: Game, follower: GooseId, ahead: GooseId) -> Bool {
  game.flock.lives_here(follower)
    and game.flock.lives_here(ahead)
    and grudges.ill_will(game.court, game.flock, follower, ahead) >= 2
}

fn differences(real: Game, moot: Game) -> Differences {
  claim every follower: GooseId {
    every ahead: GooseId {
      before = refuses(real, follower, ahead)
      after = refuses(moot, follower, ahead)
      result.ended.has((follower, ahead)) == (before and not after)
        and result.begun.has((follower, ahead)) == (after and not before)
    }
  }

  claim every id: GooseId {
    result.with_other_mates.has(id)
      == (real.flock.lives_here(id) and real.flock.geese[id].mate != moot.flock.geese.get(id)?.mate)
  }

  before = real.refusals()
  after = moot.refusals()
  Differences {
    ended: before.difference(after),
    begun: after.difference(before),
    with_other_mates: real.flock.residents()
      .filter(id => real.flock.geese[id].mate != moot.flock.geese[id].mate),
  }
}

// `change` is "end" or "begin", and `stance` is what each follower would then do.
fn show_refusals(edit page: Page, flock: Flock, refusals: Refusals, change: Str, stance: Str) {
  if refusals.is_empty() { return page.say("No refusal would {change}.") }

  page.say("{refusals.size.with_noun("refusal", "refusals")} would {change}:")
  residents = flock.residents()
  for follower in residents {
    birds = residents.filter(ahead => refusals.has((follower, ahead)))
    if birds.is_empty() { continue }
    page.item("  ", "{flock.name(follower)} {stance} {record.names(flock, birds)}.")
  }
}

fn marital_state(flock: Flock, id: GooseId) -> Text {
  if flock.geese[id].mate is some(mate) { "married to {flock.name(mate)}" } else { "single" }
}

fn show_mates(edit page: Page, real: Flock, moot: Flock, birds: [GooseId]) {
  if birds.is_empty() { return page.say("No mate would differ.") }

  page.say("Mates that would differ:")
  for id in birds {
    page.item(
      "  ",
      "{real.name(id)} would be {marital_state(moot, id)}, instead of {marital_state(real, id)}.",
    )
  }
}

fn who_would_be_left(game: Game) -> Text {
  left_behind = game.flight().left_behind
  if left_behind.is_empty() { return "everyone could go, and nobody would be left" }
  "{record.names(game.flock, left_behind)} would be left behind"
}

pub fn show(edit page: Page, real: Game, moot: Game) {
  Differences { ended, begun, with_other_mates } = differences(real, moot)
  page.gap()
  page.say("THE MOOT, compared with the real pond")
  show_refusals(edit page, real.flock, ended, "end", "would follow")
  show_refusals(edit page, real.flock, begun, "begin", "wouldn't follow")
  show_mates(edit page, real.flock, moot.flock, with_other_mates)
  page.say("If the flock flew today:")
  page.item("  Before: ", "{who_would_be_left(real)}.")
  page.item("  After:  ", "{who_would_be_left(moot)}.")
}
