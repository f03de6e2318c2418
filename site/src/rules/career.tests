// Whole careers, played by a breeder with a simple plan, to show that every gold is within reach.
import ./garden { Garden, PotNumber }
import ./pot { Lure }
import ./seasons { Season }
import ./trial

fn pots_best_first(sill: Garden, season: Season) -> List<PotNumber> {
  [0, 1, 2, 3]
    .filter_map(number => PotNumber.of(number))
    .sorted_by(number => -score_in(sill, number, season))
}

fn score_in(sill: Garden, number: PotNumber, season: Season) -> Int {
  trial.score(sill.pots[number].plant?.seedling.genes else return -1000, season)
}

// Crosses the two best plants that can flower, and pots the best seedling in place of the worst
// plant.
fn breed(edit sill: Garden) {
  season = sill.season()
  ranked = pots_best_first(sill, season)
  match ranked.filter(number => (sill.pots[number].plant?.can_flower() else false)) {
    [first, second, ..] => sill.cross(first, second)
    else => sill.sow_wild()
  }

  best = sill.tray.seedlings.max_by(it => trial.score(it.genes, season)) else return
  sill.pot_seedling(best.id, ranked[3])
}

fn play_day(edit sill: Garden) {
  lure = Lure.all.first_where(it => it.draws == sill.season().quarry)
  for number in 0..4 { sill.set_lure(number, lure) }
  sill.open_window()
  sill.run_until_night()
}

test "a keen breeder can win each gold within two years, and a record never falls" {
  set_time_limit(2m)
  var golds = Set<Season>()
  for seed in 0..2 {
    var sill = Garden(u32(seed)), best = [-100; 3]
    for _ in 0..24 {
      breed(edit sill)
      play_day(edit sill)
      verdict = sill.evening?.verdict else continue
      if verdict.medal() == :gold { golds.add(verdict.season) }
      at = Int(verdict.season)
      best[at] = max(best[at], verdict.score)
      expect sill.records[at]?.score == best[at]
    }
  }

  expect golds.size == 3
}

test "no founder can win a medal, so every one has to be bred for" {
  season = each(Season.spring, :summer, :autumn)
  expect Garden(1).best_entry(season) is some(verdict) and verdict.medal() is none
}
