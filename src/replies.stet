// The clerk's wording when he takes a command, or won't.
import ./court { RulingId }
import ./flock { Flock }
import ./orders { Denial }
import ./record

pub const not_understood = "The clerk didn't follow that. Type help for the commands."
pub const nothing_done = "The clerk has done nothing. Leave off the question mark if you mean it."
pub const adopted = "ADOPTED: the moot is real, and the geese knew it all along."
pub const dropped = "DROPPED: the moot is abandoned, and none of it happened."
pub const farewell = "The court rises."

pub fn overturned(rulings: [RulingId]) -> Text {
  "OVERTURNED: {record.cite(rulings)}. The queue shuffles forward."
}

pub fn mooted(rulings: [RulingId]) -> Text {
  "MOOT: {record.cite(rulings)} overturned, for the sake of argument."
}

pub fn denied(denial: Denial, flock: Flock) -> Text {
  match denial {
    :no_case => "No case is before the court."
    :no_such_choice => "No choice has that number."
    :favors_neither => "That reason favors neither party."
    :favors_other(id) => "That reason favors {flock.name(id)}."
    :barred(ruling) => "That reason is barred here by {record.cite([ruling])}."
    :not_standing(number) => "There is no standing ruling {number}."
    :no_ruling_named => "Name a standing ruling. Type laws to see them."
    :nothing_overturned => "The law stands as it is."
    :no_moot => "No moot is open."
    :adoption_waits => "The moot can't be adopted while a rehearing is waiting."
    :counsel_waits => "The clerk gives no counsel while a rehearing is waiting."
    :leader_waits => "The leader can't be changed until the moot is adopted or dropped."
    :unknown_bird => "The pond has never had a bird of that name."
    :retired_bird(id) => "{flock.name(id)} has retired, and is above such things."
    :season_waits => "The season waits until the moot is adopted or dropped."
    :parties_waiting => "The parties are still waiting."
    :not_autumn => "The flock flies at the end of autumn."
    :would_leave_bird => "That would leave a bird behind and end the game. Type fly if you mean it."
    :flock_gone => "The flock has gone."
    :too_late => "It is too late. The flock has gone."
  }
}
