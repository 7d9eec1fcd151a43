// The reasons that the court can give, and the facts of a case. Facts name no goose, so nothing
// that's decided from them can depend on who is asking.

// A reason's name is the word that the player types for it.
pub table Reason | law: Str {
  older          | "the older bird prevails"
  heavier        | "the heavier bird prevails"
  louder         | "the louder bird prevails"
  eggs           | "the bird with more eggs prevails"
  goslings       | "the bird with more goslings prevails"
  limp           | "the bird with a limp prevails"
  flooded        | "the bird who was flooded out prevails"
  guest          | "the guest prevails"
  turn           | "the bird who lost last time prevails"
  first          | "the bird who was there first prevails"
  sitting        | "the bird who is sitting on it prevails"
  bitten         | "the bird who was bitten prevails"
  please         | "the bird who said please prevails"
  witness        | "the bird with a witness prevails"
  upset          | "the bird who is more upset prevails"
}

pub type Side = claimant | respondent

pub table Side.other(self) -> Side {
  :claimant   => :respondent
  :respondent => :claimant
}

// The margin is for the record alone. One second is as good in law as nine.
pub data Fact { side: Side, margin: Int }

// A reason has no entry if it doesn't tell the two birds apart.
pub data Facts { by_reason: Map<Reason, Fact> = Map() }

pub fn Facts.favors(self, reason: Reason, side: Side) -> Bool {
  @by_reason.get(reason) is some(fact) and fact.side == side
}

pub fn Facts.reasons_for(self, side: Side) -> List<Reason> {
  claim every reason: Reason { result.has(reason) == @favors(reason, side) }

  Reason.all.filter(reason => @favors(reason, side))
}
