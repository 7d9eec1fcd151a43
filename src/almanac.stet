// The wording of what each season brings.
import ./calendar { Date, Season }
import ./flock { Flock }
import ./page { Page }
import ./record
import ./seasons { Happening }

table flood_in(season: Season) -> Str {
  :spring => "FLOOD. The pond has annexed the footpath."
  :summer => "FLOOD. A thunderstorm has left the pond larger than it was agreed to be."
  :autumn => "FLOOD. Leaves have blocked the drain."
  :winter => "FLOOD. The golf course has left its sprinklers on."
}

table sandwich_in(season: Season) -> Str {
  :spring => "A SANDWICH has been dropped by a rambler, with some encouragement."
  :summer => "A SANDWICH has been dropped by a child. The child has been released."
  :autumn => "A SANDWICH has been dropped by a man from the council."
  :winter => "A SANDWICH has been dropped by a golfer. It is a club sandwich."
}

table lull_in(season: Season) -> Str {
  :spring => "The weather is mild. The geese find this provoking."
  :summer => "It is hot, and there is nothing to do but litigate."
  :autumn => "There is mist. Several birds have hissed at a bollard."
  :winter => "The south is warm and there is plenty for everyone. This makes no difference."
}

pub fn describe(happening: Happening, flock: Flock, season: Season) -> Text {
  match happening {
    :eggs(mothers) => "Eggs have been laid by {record.names(flock, mothers)}."
    :goslings(mother, staying) => {
      gosling = flock.geese[staying]
      schooling = if gosling.passed_over_a_grudge {
        "takes on only such of {gosling.sex.their} mother's grudges as come from verdicts for other reasons"
      } else {
        "has been taught all {gosling.sex.their} mother's grudges"
      }

      "GOSLINGS for {flock.name(mother)}. One of them, {gosling.name}, is staying. {gosling.name} believes in {record.quoted([gosling.creed])}, and {schooling}."
    }
    :flood(victims) => "{flood_in(season)} {record.names(flock, victims)} are flooded out."
    :sandwich => sandwich_in(season)
    :dog(victim) => "A DOG has visited. {flock.name(victim)} has a limp. The dog has a worse one."
    :stranger(id) => {
      guest = flock.geese[id]
      "A STRANGER, {guest.name}, has landed and shows no sign of leaving. The guest believes in {record.quoted([guest.creed])}."
    }
    :retirement(id) =>
      "The pond is full. {flock.name(id)}, as eldest, retires to the vicarage lawn."
    :lull => lull_in(season)
  }
}

pub fn announce_season(edit page: Page, flock: Flock, date: Date, happenings: [Happening]) {
  page.heading(date.text().upper_ascii())
  for happening in happenings { page.say(describe(happening, flock, date.season)) }
}
