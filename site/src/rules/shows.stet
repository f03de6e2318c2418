// The flower show that ends each season.
import json { Json }
import ./plant { Seedling }
import ./seasons { Season }
import ./trial

pub table Medal | title: Str {
  bronze        | "Bronze"
  silver        | "Silver"
  gold          | "Gold"
}

// Storms are the hardest rain to see through, so summer's judges ask the least.
pub table pass_mark(season: Season, medal: Medal) -> Int {
  :spring | :bronze => 45
  :spring | :silver => 60
  :spring | :gold   => 75
  :summer | :bronze => 35
  :summer | :silver => 50
  :summer | :gold   => 62
  :autumn | :bronze => 50
  :autumn | :silver => 72
  :autumn | :gold   => 90
}

pub fn medal_for(season: Season, score: Int) -> Medal? {
  Medal.all.last_where(medal => score >= pass_mark(season, medal))
}

pub data Verdict is Json { season: Season, entrant: Seedling, score: Int }

pub fn Verdict.medal(self) -> Medal? { medal_for(@season, @score) }

// The best of the plants is entered. There's no verdict if there are none.
pub fn judge(season: Season, plants: [Seedling]) -> Verdict? {
  plants
    .map(entrant => Verdict { season, entrant, score: trial.score(entrant.genes, season) })
    .max_by(it => it.score)
}

// The best of the sleepers, if it would outscore every plant on the sill.
pub fn best_left_out(season: Season, asleep: [Seedling], awake: [Seedling]) -> Verdict? {
  best = try judge(season, asleep)
  if judge(season, awake) is some(entry) and entry.score >= best.score { none } else { best }
}
