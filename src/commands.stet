// Reads a line that the player typed.
import ./evidence { Reason }
import ./flock { Flock, GooseId }

// What came after `why`. Numbers are as they were typed, and haven't been checked.
pub type Topic =
  | latest
  | case(Int)
  | ruling(Int)
  | reason(Reason)
  | goose(GooseId)
  | pair(GooseId, GooseId)
  | v

// The rulings to be overturned: those with these numbers, or all that give the reason.
pub type Target = numbers(List<Int>) | reason(Reason)

// What came after `lead`. A goose may have retired, and `unknown` is a name that none has ever had.
pub type Nominee = goose(GooseId) | nobody | unknown

// These only ask for something to be shown.
pub type Inquiry = why(Topic) | counsel | who_leads | laws | flock | grudges | look | help

pub type Command =
  | ask(Inquiry)
  | pick(Int)               // A choice's number, as it was typed.
  | give(Reason, GooseId?)  // A reason, and the winner if one was named.
  | overturn(Target)
  | moot(Target)
  | adopt
  | drop
  | lead(Nominee)
  | yes
  | no
  | next
  | fly
  | quit

// Returns none if the line isn't a command. Capitals are ignored, and so is punctuation at either
// end of a word. `is_answer` says that the player has just been asked for a yes or a no.
pub fn parse(line: Str, flock: Flock, is_answer: Bool = false) -> Command? {
  lowered = line.lower_ascii()
  words = lowered.words().map(word => word.trim_chars(punctuation))
  match words {
    ["n"] => if is_answer { :no } else { :next }
    ["next"] => :next
    ["fly"] => :fly
    ["yes" | "y"] => :yes
    ["no"] => :no
    ["laws" | "rulings"] => :ask(:laws)
    ["overturn", ..] => :overturn(try parse_target(words[1..]))
    ["moot", ..] => :moot(try parse_target(words[1..]))
    ["adopt"] => :adopt
    ["drop"] => :drop
    ["counsel"] => :ask(:counsel)
    ["lead"] => :ask(:who_leads)
    ["lead", "nobody"] => :lead(:nobody)
    ["lead", name] => :lead(if flock.find(name) is some(id) { :goose(id) } else { :unknown })
    ["why", ..] => :ask(:why(try parse_topic(words[1..], flock)))
    ["v"] => :ask(:why(:v))
    ["flock" | "geese"] => :ask(:flock)
    ["grudges"] => :ask(:grudges)
    ["look"] => :ask(:look)
    ["help"] => :ask(:help)
    [""] => :ask(:help)  // An empty word is what's left of `?`, or of any punctuation by itself.
    ["quit" | "q"] => :quit
    [word] => if word.to_int() is some(number) {
      :pick(number)
    } else {
      :give(try Reason.from_name(word), none)
    }
    [name, reason] => :give(try Reason.from_name(reason), try flock.find(name))
    else => none
  }
}

fn parse_topic(words: [Str], flock: Flock) -> Topic? {
  match words {
    [] => :latest
    ["v"] => :v
    ["case", number] => :case(try number.to_int())
    ["ruling" | "law", number] => :ruling(try number.to_int())
    [one, other] => :pair(try flock.find(one), try flock.find(other))
    [word] => {
      if word.to_int() is some(number) { return :case(number) }
      if Reason.from_name(word) is some(reason) { return :reason(reason) }
      :goose(try flock.find(word))
    }
    else => none
  }
}

fn parse_target(typed: [Str]) -> Target? {
  words = typed.filter(word => word != "ruling")
  if words is [word] and Reason.from_name(word) is some(reason) { return :reason(reason) }

  numbers = words.filter_map(word => word.to_int())
  if numbers.size == words.size { :numbers(numbers) } else { none }
}

const punctuation = ascii_set(",.?!'")
