// Tables of the flock: who is who, and who resents whom.
import unicode
import ./flock { Goose }
import ./game { Game }
import ./grudges { breaking_point }
import ./page { Page }

fn add_table(edit page: Page, rows: [List<Text>]) {
  for line in unicode.format_table(rows, []).lines() { page.lines.push("  {line}".trim_end()) }
}

fn particulars(goose: Goose) -> Text {
  var notes = List<Text>()
  if goose.eggs > 0 { notes.push("eggs") }
  if goose.goslings > 0 { notes.push("goslings") }
  if goose.has_limp { notes.push("limp") }
  if goose.is_flooded { notes.push("flooded") }
  if goose.is_guest { notes.push("guest") }
  if goose.lost_last_time { notes.push("turn") }
  notes.join(" ")
}

pub fn show_flock(edit page: Page, game: Game) {
  var rows: List<List<Text>> = [["", "age", "lb", "dB", "believes", "mate", "can plead"]]
  for id in game.flock.residents() {
    goose = game.flock.geese[id]
    mate = if goose.mate is some(mate) { game.flock.name(mate) } else { "" }
    age = game.date.year - goose.hatch_year
    rows.push([
      goose.name,
      "{age}",
      "{goose.pounds()}",
      "{goose.decibels}",
      goose.creed.name,
      mate,
      particulars(goose),
    ])
  }

  add_table(edit page, rows)
}

pub fn show_grudges(edit page: Page, game: Game) {
  ledger = game.ledger()
  residents = game.flock.residents()
  var rows: List<List<Text>> = [
    ["against:"] + residents.map(id => "{game.flock.name(id).first_bytes(4)}"),
  ]
  for holder in residents {
    cells = residents.map(against => {
      total = ledger.total(holder, against)
      if total == 0 {
        "."
      } else if ledger.will_follow(holder, against) {
        "{total}"
      } else {
        "{total}!"
      }
    })

    rows.push(["{game.flock.name(holder)}"] + cells)
  }

  add_table(edit page, rows)
  page.say("At {breaking_point} or more (!), the bird on the left won't fly behind the one above.")
}
