// Reads a line that the player typed.
import ./evidence { Reason }
import ./flock { Flock, GooseId }

pub type Command =
  | pick(Int)               // A choice's number, as it was typed.
  | give(Reason, GooseId?)  // A reason, and the winner if one was named.
  | next
  | fly
  | look
  | help
  | quit

// Returns none if the line isn't a command. Capitals and punctuation at the end of a word are
// ignored.
pub fn parse(line: Str, flock: Flock) -> Command? {
  lowered = line.lower_ascii()
  words = lowered.words().map(word => word.trim_chars(punctuation))
  match words {
    ["next" | "n"] => :next
    ["fly"] => :fly
    ["look"] => :look
    ["help" | ""] => :help
    ["quit" | "q"] => :quit
    [word] => if word.to_int() is some(number) {
      :pick(number)
    } else {
      :give(try Reason.from_name(word), none)
    }
    [name, reason] => :give(try Reason.from_name(reason), try flock.find(name))
    else => none
  }
}

const punctuation = ascii_set(",.?!'")
