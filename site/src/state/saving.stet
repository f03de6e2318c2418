// Where the sill is saved, and which save wins.
//
// The page opens with the current save. Only if there's none does it open with an old save, which
// an earlier version left. If the one that wins can't be read, or there's neither, the sill is new.
// From then on, any current save that this tab didn't write takes the place of its sill.
import json { Json }
import storage
import widgets/toasts
import ../rules/garden { Garden }
import ./game

// Other tabs only hear of a save that differs from the last. Naming the tab makes sure that they
// hear of one that takes over a day without changing it.
data Save is Json { garden: Garden, tab: Int = 0 }

var this_tab = Random.below(1_000_000_000)

// Only this area outlasts a killed browser. What a kill took comes back a moment after the page
// opens, as an outside change.
live current_save = storage.slot<Save?>(
  "flytrap-garden",
  none,
  area: :unsent,
  shows_notice: false,
  on.outside_change: if sill_in(@current_save.value) is some(theirs) { game.take_over(theirs) },
)

// This is never written.
live old_save = storage.slot<Save?>("flytrap-garden", none, area: :local)

live has_current_save = @current_save.value is not none or @current_save.is_unreadable

pub live is_unreadable = if @has_current_save {
  @current_save.is_unreadable
} else {
  @old_save.is_unreadable
}

pub fn opening_sill() -> Garden? {
  sill_in(if @has_current_save { @current_save.value } else { @old_save.value })
}

// Makes an old save safe from a kill, even if no move follows. It waits first, in case a kill has
// taken a later save, which is about to come back.
task carry_over_old_save {
  if @old_save.value is none { return }
  await sleep(1s)
  if not @has_current_save { save() }
}

// Hears now of any save that this tab has missed, as one that was frozen can.
pub fn catch_up() { @current_save.read_again() }

fn sill_in(found: Save?) -> Garden? { restore(try found?.garden) }

// A morning is only saved at each move, and there's no telling how long it went on after that. So
// it comes back with its traps at rest, and never with a charge that the player has seen fade.
fn restore(take sill: Garden) -> Garden {
  claim if old sill.clock is not none { result == old sill }
  claim if old sill.clock is none {
    every pot in result.pots {
      if pot.plant is some(host) {
        host.leaves.all(it => it.trap.charge == 0 and it.trap.phase is :open | :spent)
      }
    }
  }

  while sill.clock is none and not sill.are_traps_at_rest() { sill.advance() }
  sill
}

pub fn save() {
  @current_save.set(Save { garden: game.garden, tab: @this_tab })
}

pub live has_failed = @current_save.has_failed

// This is a toast so that it stacks with the others, above the undo button. Stet's own notice would
// lie over them.
task warn_of_failed_save {
  run while @has_failed

  warning = "Your changes couldn't be saved on this device."
  _ = await toasts.show_with_button(warning, "OK", kind: :error, duration: 0s)
}
