test "a year has three seasons of four days" {
  days = [1, 4, 5, 8, 9, 12, 13]
  expect days.map(day => season_of(day))
    == [:spring, :spring, :summer, :summer, :autumn, :autumn, :spring]
  expect days.map(day => day_in_season(day)) == [1, 4, 1, 4, 1, 4, 1]
  expect days.map(day => year_of(day)) == [1, 1, 1, 1, 1, 1, 2]
  expect days.filter(day => is_show_day(day)) == [4, 8, 12]
}

test "rain starts after dawn and stops before dusk" (seed: u32, days_gone: u16) {
  spell = forecast(seed, Int(days_gone) + 1) else return
  expect 0 < spell.from < spell.until < day_length
}

test "a season's quarry is its commonest insect" (season: Season) {
  expect Insect.all.max_by(insect => abundance(season, insect)) == season.quarry
}

expect [1, 4, 5, 12, 16].map(day => days_until_show(day, :spring)) == [3, 0, 11, 4, 0]
