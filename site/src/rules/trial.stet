// A plant's prospects, found by running the sill's own rules on fresh, imagined leaves. The dice
// start from the same seeds each time, so the same genes always get the same figures.
import ./dice { Dice }
import ./genes { Genes }
import ./insects { Insect }
import ./leaf { Leaf }
import ./seasons { Rain, Season }
import ./ticks { per_second }

const runs = 100
pub const rain_time = 10 * per_second

// The percentage of visits that end in digestion.
pub fn catch_rate(genes: Genes, insect: Insect) -> Int {
  percent_of_runs(seed => is_eaten(insect, genes, seed))
}

// The percentage of ten-second spells of rain that snap the trap.
pub fn fooled_rate(genes: Genes, rain: Rain) -> Int {
  percent_of_runs(seed => is_fooled_by(rain, genes, seed))
}

// What a show's judges give: how well it tells the season's meal from the season's rain.
pub fn score(genes: Genes, season: Season) -> Int {
  catch_rate(genes, season.quarry) - fooled_rate(genes, season.rain)
}

fn percent_of_runs(happens: fn(Int) -> Bool) -> Int {
  var count = 0
  for seed in 0..runs {
    if happens(seed) { count += 1 }
  }

  count * 100 / runs
}

fn is_eaten(insect: Insect, genes: Genes, seed: Int) -> Bool {
  var trial_leaf = Leaf(), dice = Dice(seed)
  trial_leaf.welcome(insect, edit dice)
  while trial_leaf.visitor is some(visitor) and visitor.activity != :leaving {
    _ = trial_leaf.advance(genes, edit dice)
    if trial_leaf.trap.phase == :digesting { return true }
  }

  false
}

fn is_fooled_by(rain: Rain, genes: Genes, seed: Int) -> Bool {
  var trial_leaf = Leaf(), dice = Dice(seed)
  for _ in 0..rain_time {
    _ = trial_leaf.advance(genes, edit dice)
    if dice.one_in(rain.drop_gap) { _ = trial_leaf.catch_drop(genes, edit dice) }
    if trial_leaf.trap.phase != :open { return true }
  }

  false
}
