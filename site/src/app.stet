import widgets/dialog
import widgets/tabs
import widgets/tooltips
import ./art/traps
import ./keys
import ./rules/cold_frame { ColdFrame }
import ./rules/garden { Garden }
import ./rules/plant { Plant }
import ./rules/pot { Pot }
import ./rules/seasons
import ./screens/evening { EveningReport }
import ./screens/floating { Toasts }
import ./screens/guide { Guide }
import ./screens/nursery { Nursery }
import ./screens/shows { Shows }
import ./screens/sill { Sill }
import ./state/game
import ./state/messages
import ./state/saving

// The rules are proved for one Garden, so the page mustn't trade it for a new one unasked.
claim before game.start_over() { dialog.confirm returned true }
claim never uses Garden.new except [game.new_garden]
claim never uses game.new_garden except [game.start_over, game.first_garden]

// Nor may it compost a sleeper unasked.
claim before Garden.compost(_) { dialog.confirm returned true }

// Garden's claims only bind its methods, so no plain function may do their work.
claim never uses Plant.new except [Garden.new, Garden.pot_seedling, Garden.rest_seedling]
claim never uses Plant.flower except [Garden.cross]
claim never uses Plant.tickle except [Garden.tickle]
claim never uses Plant.pass_night_on_sill except [Garden.advance]
claim never uses Plant.sleep_in_frame except [Garden.advance]
claim never uses Plant.come_to_rest except [ColdFrame.exchange]

claim never uses ColdFrame.exchange except [
  Garden.pot_seedling,
  Garden.rest,
  Garden.rest_seedling,
  Garden.wake,
  Garden.compost,
  Garden.undo,
]

claim never uses Pot.advance except [Garden.advance]

// Rain only reaches a plant by way of its pot, which has the umbrella.
claim never uses Plant.advance except [Pot.advance]

table Screen | title: Str {
  sill       | "Sill"
  nursery    | "Nursery"
  shows      | "Shows"
  guide      | "Field guide"
}

var screen = Screen.sill

// A message that followed the player out of the nursery would cover the Tickle button.
task leave_message_behind {
  restart on @screen

  messages.clear()
}

view Page() {
  <div
    class="page"
    class.unsaved={saving.has_failed}
    on.keydown={if @screen == :sill { keys.press(event) }}
  >
    <traps.Paints/>
    <header class="masthead">
      <h1>"The Flytrap Counts"</h1>
      <tabs.Tabs
        id="screens"
        aria-label="Screens"
        items={Screen.all}
        selected={@screen}
        on.select={@screen = value}
      >
        view label(item) { {item.title} }
      </tabs.Tabs>
      <Calendar day={game.garden.day}/>
    </header>
    <main>
      if saving.is_unreadable {
        <p class="alert warning unreadable" role="alert">
          "The sill that's saved in this browser can't be read. Your next move will replace it with this one."
        </p>
      }
      <tabs.Panel id="screens">
        match @screen {
          :sill => <Sill/>
          :nursery => <Nursery/>
          :shows => <Shows/>
          :guide => <Guide on.restart={@screen = :sill}/>
        }
      </tabs.Panel>
    </main>
    if game.garden.evening is some(evening) {
      <EveningReport evening={evening} on.breed={@screen = :nursery}/>
    }
    <dialog.ConfirmDialog/>
    <Toasts is_in_nursery={@screen == :nursery}/>
    <tooltips.Tooltips/>
  </div>
}

view Calendar(day: seasons.Day) {
  <p class="calendar">
    <strong>
      "{seasons.season_of(day).title}, day {seasons.day_in_season(day)} of {seasons.days_per_season}"
    </strong>
    " · Year {seasons.year_of(day)}"
  </p>
}
