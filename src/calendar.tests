test "autumn is followed by winter, and then by the next year" {
  expect Date { season: :autumn }.next().text() == "winter of year 1"
  expect Date { season: :winter }.next().text() == "spring of year 2"
}
