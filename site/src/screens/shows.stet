// The three shows: what each asks for, how near you are, and what you've won.
import ../art/rosettes { Rosette }
import ../art/traps
import ../rules/seasons { Season }
import ../rules/shows { Medal, Verdict }
import ../state/game
import ../words

pub view Shows() {
  <div class="shows">
    <hgroup>
      if game.garden.has_every_gold() {
        <h2>"Gold in every season"</h2>
        <p>
          "Your plants know their business. The shows go on, if you'd like to beat your records."
        </p>
      } else {
        <h2>"Win gold in all three seasons"</h2>
        <p>
          "On the last night of each season, the best plant on your sill is entered for you. Every show comes round again next year."
        </p>
      }
    </hgroup>
    <div class="classes">
      for season in Season.all { <Show season={season}/> }
    </div>
  </div>
}

view Show(season: Season) {
  live record = game.garden.records[Int(season)]
  live hope = game.garden.best_entry(season)

  <article class="show" data-season={season.name}>
    <div class="prize"><Rosette medal={@record?.medal()}/></div>
    <h3>"The {season.title} Show"</h3>
    <p class="when">{words.show_date(game.garden.day, season)}</p>
    <p>"For catching {season.quarry.plural}, and ignoring {season.rain.plural}."</p>
    <dl class="marks">
      for medal in Medal.all {
        <div><dt>{medal.title}</dt><dd>"{shows.pass_mark(season, medal)}"</dd></div>
      }
    </dl>
    <Entrant heading="Best on the sill" verdict={@hope} otherwise="The sill is empty"/>
    <Entrant heading="Your record" verdict={@record} otherwise="Not shown yet"/>
  </article>
}

view Entrant(heading: Str, verdict: Verdict?, otherwise: Str) {
  <div class="entrant">
    <div>
      if verdict is some(it) { <traps.Portrait genes={it.entrant.genes}/> }
    </div>
    <p>
      <small>{heading}</small>
      <span class="who">
        if verdict is some(it) { "{it.entrant.name}, with {it.score}" } else { {otherwise} }
      </span>
    </p>
  </div>
}

// The result of a show, for the report on its night.
pub view Result(verdict: Verdict) {
  live season = verdict.season
  live next = Medal.all.first_where(medal => verdict.score < shows.pass_mark(@season, medal))

  <section class="result">
    <Rosette medal={verdict.medal()}/>
    <div>
      <h3>"{verdict.medal()?.title else "No medal"} at the {@season.title} Show"</h3>
      <p>
        "{verdict.entrant.name} scored {verdict.score}."
        if @next is some(medal) { " {medal.title} takes {shows.pass_mark(@season, medal)}." }
        if verdict.medal() == :gold and game.garden.has_every_gold() {
          " You hold gold in every season!"
        }
      </p>
    </div>
  </section>
}
