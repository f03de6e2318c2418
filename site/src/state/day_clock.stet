// When time passes on the sill, and how fast.
import ../rules/ticks { per_second, tick_ms }
import ./game
import ./lens
import ./saving

const fast_speed = 3.0

// A day that was left partway through waits until it's resumed.
pub var is_paused = has_day_begun()
pub var is_fast = false
var ticks_run = 0

fn has_day_begun() -> Bool { game.garden.clock is not none }

// Starts the day, or pauses or resumes one that has begun.
pub fn play_or_pause() {
  @is_paused = has_day_begun() and not @is_paused
  game.open_window()
}

pub fn toggle_speed() { @is_fast = not @is_fast }

pub fn skip_to_night() {
  game.run_until_night()
  @is_paused = false
}

// As when the page opens, a day that has begun is paused, and a morning isn't.
pub fn reset_pause() { @is_paused = has_day_begun() }

// A save that can't be read isn't an outside change, and a day that ran on would write over it.
task pause_for_unreadable_save {
  run while saving.is_unreadable

  reset_pause()
}

// Runs for as long as the sill is on screen. A hidden tab gets no frames, so the day waits for it.
pub fn keep_time() {
  var last_frame = await Window.next_frame(), owed_ms = 0.0
  loop {
    now = await Window.next_frame()
    speed = if @is_fast and has_day_begun() { fast_speed } else { 1.0 }
    owed_ms += min(now - last_frame, 250.0) * speed
    last_frame = now
    while owed_ms >= F64(tick_ms) {
      owed_ms -= F64(tick_ms)
      tick()
    }

    if lens.is_following { lens.follow_insects(game.garden) }
  }
}

// A day is saved every second, and once more as it ends. So is each snap, or a reload would give it
// back. The ticks are counted here, since the sill's clock stops while night waits for a trap.
fn tick() {
  (day, snaps) = (game.garden.day, game.garden.snaps_today())
  game.advance()
  if has_day_begun() { @ticks_run += 1 }
  is_on_the_second = has_day_begun() and @ticks_run % per_second == 0
  has_night_fallen = game.garden.day != day
  if is_on_the_second or game.garden.snaps_today() != snaps or has_night_fallen { saving.save() }
  if has_night_fallen { hold_report() }
}

// A report that opens by itself can't be closed in its first second, when a press was meant for
// the sill.
pub action hold_report() {
  restart if running

  await next_draw()
  await sleep(1s)
}

pub live is_report_held = hold_report.running
