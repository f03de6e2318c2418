// A card that sets out one plant's genes, and how it would fare in a season.
import icons { Icon }
import ../art/creatures
import ../art/traps
import ../rules/genes { Genes }
import ../rules/insects { Insect }
import ../rules/plant { Seedling }
import ../rules/seasons { Season }
import ../rules/shows
import ../rules/trial
import ../words

// A gnat always slips out of a trap that's left to itself, so it has no figure.
const prey: List<Insect> = [:spider, :fly, :beetle, :moth]

pub view SpecimenCard(
  seedling: Seedling,
  season: Season,
  is_picked: Bool = false,
  is_drowsy: Bool = false,
  children: view(),
) {
  live genes = seedling.genes

  <article class="specimen" class.picked={is_picked} data-plant={seedling.id}>
    <header>
      <traps.Portrait genes={@genes}/>
      <hgroup>
        <h3>{seedling.name}</h3>
        <p>{words.lineage(seedling)}</p>
      </hgroup>
    </header>
    <dl class="traits">
      <div><dt>"Memory"</dt><dd>{words.seconds(@genes.memory)}</dd></div>
      <div><dt>"Closes in"</dt><dd>{words.seconds(@genes.closing_time)}</dd></div>
      <div><dt>"Snap cost"</dt><dd>"{@genes.snap_cost()}"</dd></div>
    </dl>
    <Prospects genes={@genes} season={season}/>
    if is_drowsy { <p class="drowsy">{words.drowsy}</p> }
    <footer>children()</footer>
  </article>
}

view Prospects(genes: Genes, season: Season) {
  live fooled = trial.fooled_rate(genes, season.rain)
  live score = trial.score(genes, season)

  <ul class="prospects">
    for insect in prey {
      <Catch genes={genes} insect={insect} is_quarry={insect == season.quarry}/>
    }
    <li class="rain counts">
      <Icon name={icons.droplets}/>
      <Rate label="Fooled by {season.rain.plural}" percent={@fooled}/>
    </li>
  </ul>
  <p class="score">
    "{season.title} score "
    if shows.medal_for(season, @score) is some(medal) {
      <span class="medal {medal.name}">{medal.title}</span>
    }
    <strong>"{@score}"</strong>
  </p>
}

view Catch(genes: Genes, insect: Insect, is_quarry: Bool) {
  live rate = trial.catch_rate(genes, insect)

  <li class.counts={is_quarry}>
    <creatures.Specimen insect={insect}/>
    <Rate label="Catches {insect.plural}" percent={@rate}/>
  </li>
}

view Rate(label: Str, percent: Int) {
  <span class="rate" style.--rate="{percent}%"><span>"{label} "</span><b>"{percent}%"</b></span>
}
