// What the tests of the rules share.
import ./garden { Evening, Garden }

// Goes from one morning to the next, and returns the night's report.
pub fn play_day(edit sill: Garden) -> Evening {
  sill.open_window()
  sill.run_until_night()
  sill.evening else panic("the day had no evening")
}
