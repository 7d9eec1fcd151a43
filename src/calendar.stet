pub type Season = spring | summer | autumn | winter

// A year begins in spring.
pub data Date { year: Int = 1, season: Season = :spring }

pub fn Date.next(self) -> Date {
  match @season {
    :spring => Date { year: @year, season: :summer }
    :summer => Date { year: @year, season: :autumn }
    :autumn => Date { year: @year, season: :winter }
    :winter => Date { year: @year + 1, season: :spring }
  }
}

pub fn Date.text(self) -> Text { "{@season.name} of year {@year}" }
