import widgets/toasts
import widgets/tooltips
import ./art/traps
import ./game
import ./rules/seasons
import ./screens/evening { EveningReport }
import ./screens/sill { Sill }

view Page() {
  <div class="page">
    <traps.Paints/>
    <header class="masthead">
      <h1>"The Flytrap Counts"</h1>
      <Calendar day={game.garden.day}/>
    </header>
    <main><Sill/></main>
    if game.garden.evening is some(evening) { <EveningReport evening={evening}/> }
    <toasts.ToastList/>
    <tooltips.Tooltips/>
  </div>
}

view Calendar(day: seasons.Day) {
  <p class="calendar">
    <strong>
      "{seasons.season_of(day).title}, day {seasons.day_in_season(day)} of {seasons.days_per_season}"
    </strong>
    " · Year {seasons.year_of(day)}"
  </p>
}
