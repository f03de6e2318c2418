// A pot on the sill, and what reaches the plant that stands there.
import json { Json }
import ./dice { Dice }
import ./insects { Insect }
import ./laws
import ./leaf { Leaf }
import ./plant { Plant }
import ./seasons { Rain, Season }

pub table Lure | title: Str | draws: Insect {
  honey        | "Honey"    | :fly
  lantern      | "Lantern"  | :moth
  moss         | "Moss"     | :spider
  apple        | "Apple"    | :beetle
}

pub data Pot is Json { plant: Plant? = none, lure: Lure? = none, has_umbrella: Bool = false }

// The visits that this pot would get from an insect in ten days like this moment.
pub fn Pot.traffic(self, insect: Insect, season: Season, is_raining: Bool) -> Int {
  if insect.flies and (is_raining or @has_umbrella) { return 0 }
  usual = seasons.abundance(season, insect)
  lure = @lure else return usual
  if lure.draws == insect { usual * 3 } else if insect == :gnat { usual * 2 } else { usual }
}

// Gives each insect its chance to arrive in this tick.
pub fn Pot.admit_insects(edit self, season: Season, is_raining: Bool, edit dice: Dice) {
  claim laws.pot_has_only_gained_visitors(old self, self)
  claim @has_umbrella == old @has_umbrella

  for insect in Insect.all {
    if dice.between(1, 10 * seasons.day_length) > @traffic(insect, season, is_raining) { continue }
    if edit @plant is some(host) { host.welcome(insect, edit dice) }
  }
}

pub fn Pot.advance(edit self, rain: Rain?, edit dice: Dice) {
  claim laws.pot_is_a_tick_later(old self, self)

  // When it's dry, or under an umbrella, only a visitor can touch a leaf.
  claim before Leaf.catch_drop() { rain is not none and not old @has_umbrella }
  claim if (rain is none or old @has_umbrella)
      and old @plant is some(before)
      and @plant is some(after) {
    laws.is_left_alone(before, after)
  }

  drop_gap = if @has_umbrella { none } else { rain?.drop_gap }
  if edit @plant is some(host) { host.advance(drop_gap, edit dice) }
}
