// The game in play, and the clock that drives it.
import widgets/dialog
import ./rules/garden { Fate, Garden, PotNumber, Refusal }
import ./rules/hairs { Hair }
import ./rules/plant { LeafNumber, Seedling }
import ./rules/pot { Lure }
import ./rules/ticks { per_second, tick_ms }
import ./state/lens
import ./state/messages
import ./state/saving { save }
import ./words

pub var garden = first_garden()

// The last move is saved with the sill, so that any tab's next move replaces it. But only the tab
// that made it offers to undo it, and a reload forgets that it did.
var is_own_move = false
pub live offer = if @is_own_move { @garden.last_move } else { none }

// A day that was left partway through waits until it's resumed.
pub var is_paused = @garden.clock is not none
pub var is_fast = false
var ticks_run = 0

const fast_speed = 3.0

fn new_garden() -> Garden { Garden(u32(Random.below(1_000_000_000))) }

fn first_garden() -> Garden { saving.opening_sill() else new_garden() }

fn save_and_offer_undo() {
  @is_own_move = true
  save()
}

// Swaps this tab's sill for one that another tab has saved, or that has come back after a kill.
// Only the tab that's being played in runs the day.
pub fn take_over(take theirs: Garden) {
  if theirs.last_move != @garden.last_move { @is_own_move = false }
  if theirs.evening is not none and theirs.evening != @garden.evening { hold_report() }
  @garden = theirs
  @is_paused = @garden.clock is not none
}

// A save that can't be read isn't an outside change, and a day that ran on would write over it.
task pause_for_unreadable_save {
  run while saving.is_unreadable

  @is_paused = @garden.clock is not none
}

pub fn start_over() {
  @garden = new_garden()
  @is_paused = false
  lens.watch_pot(0)
  save()
}

// Runs for as long as the sill is on screen. A hidden tab gets no frames, so the day waits for it.
pub fn keep_time() {
  var last_frame = await Window.next_frame(), owed_ms = 0.0
  loop {
    now = await Window.next_frame()
    speed = if @is_fast and @garden.clock is not none { fast_speed } else { 1.0 }
    owed_ms += min(now - last_frame, 250.0) * speed
    last_frame = now
    while owed_ms >= F64(tick_ms) {
      owed_ms -= F64(tick_ms)
      advance()
    }

    if lens.is_following { lens.follow_insects(@garden) }
  }
}

// A day is saved every second, and once more as it ends. So is each snap, or a reload would give it
// back. The ticks are counted here, since the sill's clock stops while night waits for a trap.
fn advance() {
  (day, snaps) = (@garden.day, @garden.snaps_today())
  @garden.advance()
  if @garden.clock is not none { @ticks_run += 1 }
  is_on_the_second = @garden.clock is not none and @ticks_run % per_second == 0
  if is_on_the_second or @garden.snaps_today() != snaps or @garden.day != day { save() }
  if @garden.day != day { hold_report() }
}

// A report that opens by itself can't be closed in its first second, when a press was meant for
// the sill.
action hold_report() {
  restart if running

  await next_draw()
  await sleep(1s)
}

pub live is_report_held = hold_report.running

// Starts the day, or pauses or resumes one that has begun.
pub fn play_or_pause() {
  @is_paused = @garden.clock is not none and not @is_paused
  @garden.open_window()
  save()
}

pub fn toggle_speed() { @is_fast = not @is_fast }

pub fn skip_to_night() {
  @garden.run_until_night()
  @is_paused = false
  save()
}

pub fn tickle(hair: Hair) {
  if @is_paused { return }
  @garden.tickle(lens.watched_pot, lens.watched_leaf, hair)
  save()
}

pub fn set_lure(pot: PotNumber, lure: Lure?) {
  @garden.set_lure(pot, lure)
  save()
}

pub fn toggle_umbrella(pot: PotNumber) {
  // An empty pot has no button with which to take one down again.
  if @garden.pots[pot].plant is none { return }
  if not @garden.toggle_umbrella(pot) {
    messages.tell("Both umbrellas are up. Take one down first.")
  }

  save()
}

pub fn dismiss_evening() {
  // A phone's Back button closes a dialog with no press that the page could have ignored.
  if @is_report_held { return }
  @garden.dismiss_evening()
  save()
}

// These two return whether anything was sown.
pub fn cross(parents: [Seedling]) -> Bool {
  [first, second] = parents.filter_map(parent => @garden.pot_of(parent.id)) else return false
  @garden.cross(first, second) catch refusal {
    messages.tell(refusal.reason)
    return false
  }

  save()
  true
}

pub fn sow_wild() -> Bool {
  @garden.sow_wild() catch refusal {
    messages.tell(refusal.reason)
    return false
  }

  save()
  true
}

pub fn pot_seedling(seedling: Seedling, pot: PotNumber, fate: Fate) {
  @garden.pot_seedling(seedling.id, pot, fate) catch refusal {
    return messages.tell(refusal.reason)
  }

  save()
  lens.watch_pot(pot)
  messages.tell("{seedling.name} is on the sill.", kind: :success)
}

pub fn rest(resident: Seedling) {
  pot = @garden.pot_of(resident.id) else return messages.tell(Refusal.no_plant.reason)
  @garden.rest(pot) catch refusal { return messages.tell(refusal.reason) }
  save_and_offer_undo()
  messages.tell("{resident.name} is asleep in the cold frame.", kind: :success)
}

pub fn rest_seedling(seedling: Seedling) {
  @garden.rest_seedling(seedling.id) catch refusal { return messages.tell(refusal.reason) }
  save()
  messages.tell("{seedling.name} is asleep in the cold frame.", kind: :success)
}

pub fn wake(sleeper: Seedling, pot: PotNumber) {
  @garden.wake(sleeper.id, pot) catch refusal { return messages.tell(refusal.reason) }
  messages.clear()
  save_and_offer_undo()
  lens.watch_pot(pot)
}

// Returns false, and says why, if the frame is shut. That spares the player a pointless question.
pub fn try_frame() -> Bool {
  refusal = @garden.frame_refusal() else return true
  messages.tell(refusal.reason)
  false
}

pub action ask_to_compost(sleeper: Seedling) {
  skip if running

  if not try_frame() { return }
  question = "Compost {sleeper.name}?"
  detail = "You can undo this until you make another move in the nursery, open the window, reload or start a new sill. Then it's gone for good."
  if await dialog.confirm(question, detail: detail, accept: "Compost", is_destructive: true) {
    @garden.compost(sleeper.id) catch refusal { return messages.tell(refusal.reason) }
    messages.clear()
    save_and_offer_undo()
  }
}

pub fn undo() {
  // Another tab may have moved on, and this one not yet have heard.
  saving.catch_up()
  latest = copy @offer else return messages.tell(Refusal.nothing_to_undo.reason)
  @garden.undo() catch refusal { return messages.tell(refusal.reason) }
  save()
  messages.tell(words.undone(latest), kind: :success)
}
