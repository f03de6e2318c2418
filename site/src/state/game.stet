// The sill that's in play, and every move that's made on it.
import widgets/dialog
import ../rules/garden { Fate, Garden, PotNumber, Refusal }
import ../rules/hairs { Hair }
import ../rules/plant { Seedling }
import ../rules/pot { Lure }
import ../words
import ./day_clock
import ./lens
import ./messages
import ./saving { save }

pub var garden = first_garden()

fn new_garden() -> Garden { Garden(u32(Random.below(1_000_000_000))) }

fn first_garden() -> Garden { saving.opening_sill() else new_garden() }

// Swaps this tab's sill for one that another tab has saved, or that has come back after a kill.
// Only the tab that's being played in runs the day.
pub fn take_over(take theirs: Garden) {
  if theirs.last_move != @garden.last_move { @is_own_move = false }
  if theirs.evening is not none and theirs.evening != @garden.evening { day_clock.hold_report() }
  @garden = theirs
  day_clock.reset_pause()
}

pub fn start_over() {
  @garden = new_garden()
  day_clock.reset_pause()
  lens.watch_pot(0)
  save()
}

// The moves on the sill's screen come first, with the three that the clock makes.

// Lets one tick pass. The clock decides which ticks are worth saving.
pub fn advance() { @garden.advance() }

pub fn open_window() {
  @garden.open_window()
  save()
}

pub fn run_until_night() {
  @garden.run_until_night()
  save()
}

pub fn tickle(hair: Hair) {
  if day_clock.is_paused { return }
  @garden.tickle(lens.watched_pot, lens.watched_leaf, hair)
  save()
}

pub fn set_lure(pot: PotNumber, lure: Lure?) {
  @garden.set_lure(pot, lure)
  save()
}

pub fn toggle_umbrella(pot: PotNumber) {
  // An empty pot has no button with which to take one down again.
  if @garden.pots[pot].plant is none { return }
  if not @garden.toggle_umbrella(pot) {
    messages.tell("Both umbrellas are up. Take one down first.")
  }

  save()
}

pub fn dismiss_evening() {
  // A phone's Back button closes a dialog with no press that the page could have ignored.
  if day_clock.is_report_held { return }
  @garden.dismiss_evening()
  save()
}

// The nursery's moves can be refused, and then a message says why.

// These two return whether anything was sown.
pub fn cross(parents: [Seedling]) -> Bool {
  [first, second] = parents.filter_map(parent => @garden.pot_of(parent.id)) else return false
  @garden.cross(first, second) catch refusal {
    messages.tell(refusal.reason)
    return false
  }

  save()
  true
}

pub fn sow_wild() -> Bool {
  @garden.sow_wild() catch refusal {
    messages.tell(refusal.reason)
    return false
  }

  save()
  true
}

pub fn pot_seedling(seedling: Seedling, pot: PotNumber, fate: Fate) {
  @garden.pot_seedling(seedling.id, pot, fate) catch refusal {
    return messages.tell(refusal.reason)
  }

  save()
  lens.watch_pot(pot)
  messages.tell("{seedling.name} is on the sill.", kind: :success)
}

pub fn rest(resident: Seedling) {
  pot = @garden.pot_of(resident.id) else return messages.tell(Refusal.no_plant.reason)
  @garden.rest(pot) catch refusal { return messages.tell(refusal.reason) }
  save_and_offer_undo()
  messages.tell("{resident.name} is asleep in the cold frame.", kind: :success)
}

pub fn rest_seedling(seedling: Seedling) {
  @garden.rest_seedling(seedling.id) catch refusal { return messages.tell(refusal.reason) }
  save()
  messages.tell("{seedling.name} is asleep in the cold frame.", kind: :success)
}

pub fn wake(sleeper: Seedling, pot: PotNumber) {
  @garden.wake(sleeper.id, pot) catch refusal { return messages.tell(refusal.reason) }
  messages.clear()
  save_and_offer_undo()
  lens.watch_pot(pot)
}

// Returns false, and says why, if the frame is shut. That spares the player a pointless question.
pub fn try_frame() -> Bool {
  refusal = @garden.frame_refusal() else return true
  messages.tell(refusal.reason)
  false
}

pub action ask_to_compost(sleeper: Seedling) {
  skip if running

  if not try_frame() { return }
  question = "Compost {sleeper.name}?"
  detail = "You can undo this until you make another move in the nursery, open the window, reload or start a new sill. Then it's gone for good."
  if await dialog.confirm(question, detail: detail, accept: "Compost", is_destructive: true) {
    @garden.compost(sleeper.id) catch refusal { return messages.tell(refusal.reason) }
    messages.clear()
    save_and_offer_undo()
  }
}

// Resting a plant from the sill, waking one and composting one can be undone.

// The last move is saved with the sill, so that any tab's next move replaces it. But only the tab
// that made it offers to undo it, and a reload forgets that it did.
var is_own_move = false
pub live offer = if @is_own_move { @garden.last_move } else { none }

fn save_and_offer_undo() {
  @is_own_move = true
  save()
}

pub fn undo() {
  // Another tab may have moved on, and this one not yet have heard.
  saving.catch_up()
  latest = copy @offer else return messages.tell(Refusal.nothing_to_undo.reason)
  @garden.undo() catch refusal { return messages.tell(refusal.reason) }
  save()
  messages.tell(words.undone(latest), kind: :success)
}
