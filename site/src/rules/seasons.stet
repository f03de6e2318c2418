// The calendar, and the weather and insects that each day brings.
import json { Json }
import ./dice { Dice }
import ./insects { Insect }
import ./ticks { per_second }

pub const day_length = 40 * per_second
pub const days_per_season = 4

// The first day is 1. Nothing grows in winter, so it has no days.
pub type Day = Int where it >= 1

// On average, a drop hits each leaf once in `drop_gap` ticks.
pub table Rain | title: Str | plural: Str | drop_gap: Int {
  drizzle      | "Drizzle"  | "drizzle"   | 70
  shower       | "Shower"   | "showers"   | 62
  storm        | "Storm"    | "storms"    | 44
}

// `quarry` is the season's commonest meal, and the one that its show is judged on.
pub table Season | title: Str | quarry: Insect | rain: Rain {
  spring         | "Spring"   | :spider        | :shower
  summer         | "Summer"   | :fly           | :storm
  autumn         | "Autumn"   | :beetle        | :drizzle
}

pub fn season_of(day: Day) -> Season { Season.all[(day - 1) / days_per_season % 3] }
pub fn year_of(day: Day) -> Int { (day - 1) / (days_per_season * 3) + 1 }
pub fn day_in_season(day: Day) -> Int { (day - 1) % days_per_season + 1 }
pub fn is_show_day(day: Day) -> Bool { day_in_season(day) == days_per_season }

// It's 0 on the day of the show itself.
pub fn days_until_show(day: Day, season: Season) -> Int {
  ((Int(season) + 1) * days_per_season - day).floor_mod(days_per_season * 3)
}

// How many of an insect visit one plant in ten dry days, if it has no lure.
pub table abundance(season: Season, insect: Insect) -> Int {
  :spring | :spider => 24
  :spring | :gnat   => 12
  :summer | :fly    => 26
  :summer | :gnat   => 14
  :summer | :moth   => 10
  :autumn | :beetle => 20
  :autumn | :moth   => 8
  _       | _       => 4
}

// A spell of rain, from one tick of the day until another.
pub data Spell is Json { rain: Rain, from: Int, until: Int }

// The weather follows from the sill's seed alone, so the forecast is never wrong.
pub fn forecast(seed: Int, day: Day) -> Spell? {
  // The first day is the same for everyone: some time to watch insects, and then a shower.
  if day == 1 {
    return Spell { rain: :shower, from: 22 * per_second, until: 34 * per_second }
  }

  var dice = Dice(seed + day * 7919)
  if dice.one_in(6) { return none }
  rain = if dice.one_in(4) { Rain.all[dice.between(0, 2)] } else { season_of(day).rain }
  seconds = match rain {
    :drizzle => dice.between(18, 28)
    :shower => dice.between(12, 18)
    :storm => dice.between(8, 14)
  }

  start = dice.between(3, 38 - seconds)
  Spell { rain, from: start * per_second, until: (start + seconds) * per_second }
}
