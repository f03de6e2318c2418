import ./garden { Garden, PotNumber, Refusal }
import ./helpers { play_day }
import ./pot { Pot }
import ./ticks { per_second }
import ./trap

fn potted(sill: Garden, number: PotNumber) -> Plant {
  sill.pots[number].plant else panic("that pot is empty")
}

// Such as "Audrey 55 434", for its name, its energy and each leaf's snaps.
fn figures(of: Plant) -> Text {
  "{of.seedling.name} {of.energy()} {of.leaves.map(it => "{it.trap.snaps_left}").join("")}"
}

fn asleep(sill: Garden) -> Text { sill.frame.sleepers().map(it => figures(it)).join(", ") }

fn snap(edit sill: Garden, number: PotNumber, leaf: plant.LeafNumber) {
  sill.tickle(number, leaf, 0)
  sill.tickle(number, leaf, 0)
}

test "a plant that's rested while it's closing wakes open, and has paid for its snap" {
  var sill = Garden(1)
  snap(edit sill, 0, 1)
  expect potted(sill, 0).leaves[1].trap.phase == :closing
  sill.rest(0)
  expect asleep(sill) == "Audrey 55 434" and sill.pots[0] == Pot {}
  sill.wake(1, 0)
  expect figures(potted(sill, 0)) == "Audrey 55 434" and asleep(sill) == ""
  expect potted(sill, 0).leaves[1].trap.phase == :open and not potted(sill, 0).is_drowsy
  sill.cross(0, 1)
  expect sill.pots.map(it => it.plant?.energy()) == [35, 40, 60, none]
}

test "no charge is kept in the frame" {
  var sill = Garden(1)
  sill.tickle(2, 1, 0)
  sill.rest(2)
  sill.wake(3, 2)
  sill.tickle(2, 1, 0)
  expect potted(sill, 2).leaves[1].trap.charge == 10 * trap.microcoulomb
  expect figures(potted(sill, 2)) == "Mabel 60 444"
}

test "a sleeper grows no leaf, and is drowsy until it has had a night on the sill" {
  var sill = Garden(1)
  for _ in 0..4 {
    for _ in 0..5 * per_second { sill.advance() }
    snap(edit sill, 0, 1)
  }

  sill.rest(0)
  expect asleep(sill) == "Audrey 40 404"
  _ = play_day(edit sill)
  expect asleep(sill) == "Audrey 39 404"
  sill.wake(1, 0)
  expect sill.cross(0, 1) fails Refusal.drowsy
  expect sill.cross(1, 0) fails Refusal.drowsy
  sill.rest(0)
  sill.wake(1, 3)
  expect sill.cross(3, 1) fails Refusal.drowsy
  sill.sow_wild()
  _ = play_day(edit sill)
  expect not potted(sill, 3).is_drowsy
}

test "a plant that's rested in debt dies that night" {
  var sill = Garden(1)
  for _ in 0..4 {
    for _ in 0..5 * per_second { sill.advance() }
    for leaf in 0..3 { snap(edit sill, 1, leaf) }
  }

  sill.rest(1)
  expect asleep(sill) == "Darwin -12 000"
  expect play_day(edit sill).naps == [Nap { id: 2, name: "Darwin", energy: -13 }]
  expect asleep(sill) == ""
}

test "a sleeper isn't entered in a show, and one that's woken that morning is" {
  var sill = Garden(1)
  sill.rest(0)
  for _ in 0..3 { _ = play_day(edit sill) }
  expect asleep(sill) == "Audrey 57 444"
  var woken = copy sill
  expect play_day(edit sill).verdict?.entrant.name != "Audrey"
  expect asleep(sill) == "Audrey 56 444"
  woken.wake(1, 3)
  expect play_day(edit woken).verdict is some(it) and (it.entrant.name, it.score) == ("Audrey", 41)
}

test "a plant that a sleeper is woken over takes its place, at rest" {
  var sill = Garden(1)
  sill.rest(0)
  sill.rest(2)
  snap(edit sill, 1, 0)
  sill.wake(1, 1)
  expect asleep(sill) == "Darwin 54 344, Mabel 60 444"
  expect sill.frame.sleepers()[0].leaves[0].trap.phase == :open
  expect sill.wake(1, 0) fails Refusal.no_sleeper
  expect sill.rest(0) fails Refusal.no_plant
}

test "a save can't have one plant in two places, or a sleeper with a charge" {
  var sill = Garden(1)
  sill.sow_wild()
  sill.rest(0)
  sill.rest(1)
  text = json.encode(sill)
  expect json.try_decode<Garden>(text) == sill

  // Darwin and Audrey are asleep, Mabel is in a pot, and Nipper is in the tray.
  for other in [2, 3, 4] {
    expect json.try_decode<Garden>(text.replace(`"id":1,`, "\"id\":{other},")) is none
  }

  expect json.try_decode<Garden>(json.encode(Garden(1)).replace(`"id":1,`, `"id":2,`)) is none
  expect json.try_decode<Garden>(text.replace(`"charge":0`, `"charge":1`)) is none
}

test "a seedling that's put straight in outlasts a sowing, and dies on the 25th night" {
  var sill = Garden(1)
  sill.sow_wild()
  sill.rest_seedling(5)
  expect asleep(sill) == "Dido 25 444" and sill.tray.seedlings.size == 5
  expect sill.rest_seedling(5) fails Refusal.no_seedling
  for night in 1..=25 {
    expect asleep(sill) == "Dido {26 - night} 444"
    expect play_day(edit sill).naps == [Nap { id: 5, name: "Dido", energy: 25 - night }]
    sill.sow_wild()
  }

  expect sill.frame == ColdFrame() and play_day(edit sill).naps.is_empty()
}

test "a full frame takes no more, though a sleeper can change places with a plant" {
  var sill = Garden(1)
  sill.set_lure(1, :honey)
  _ = sill.toggle_umbrella(1)
  sill.sow_wild()
  for id in 4..10 { sill.rest_seedling(id) }
  expect sill.rest(1) fails Refusal.frame_full
  sill.wake(5, 1)
  expect sill.frame.sleepers().size == 6 and figures(sill.frame.sleepers()[1]) == "Darwin 60 444"
  expect (sill.pots[1].lure, sill.pots[1].has_umbrella) == (:honey, true)
  sill.compost(2)
  expect sill.frame.sleepers().map(it => it.seedling.id) == [4, 6, 7, 8, 9]
  expect sill.compost(2) fails Refusal.no_sleeper
  sill.rest(1)
  expect sill.pots[1] == Pot {}

  _ = play_day(edit sill)
  sill.sow_wild()
  expect sill.rest_seedling(10) fails Refusal.frame_full
  expect sill.pot_seedling(10, 0, :frame) fails Refusal.frame_full
  expect sill.tray.seedlings.size == 6

  // An empty pot has nobody to find room for.
  sill.pot_seedling(10, 1, :frame)
}

test "a plant that's potted over goes where it's sent, and nothing moves once the window is open" {
  var sill = Garden(1)
  sill.sow_wild()
  sill.pot_seedling(5, 2, :frame)
  sill.pot_seedling(6, 1, :compost)
  expect asleep(sill) == "Mabel 60 444" and figures(potted(sill, 2)) == "Dido 25 444"
  sill.open_window()
  expect sill.rest(0) fails Refusal.frame_shut
  expect sill.rest_seedling(4) fails Refusal.frame_shut
  expect sill.wake(3, 3) fails Refusal.frame_shut
  expect sill.compost(3) fails Refusal.frame_shut
  sill.run_until_night()
  expect asleep(sill) == "Mabel 59 444"
}

// Audrey is asleep in the second place, Darwin has honey and an umbrella, and the tray is full.
fn before_a_slip() -> Garden {
  var sill = Garden(1)
  sill.set_lure(1, :honey)
  _ = sill.toggle_umbrella(1)
  sill.rest(2)
  sill.rest(0)
  sill.wake(3, 2)
  sill.sow_wild()
  sill
}

test "a move that's undone at once leaves no trace, and can't be undone twice" {
  var sill = before_a_slip()
  match each(0..4) {
    0 => sill.rest(1)
    1 => sill.wake(1, 1)
    2 => sill.wake(1, 3)
    else => sill.compost(1)
  }

  sill.undo()
  expect sill == before_a_slip()
  expect sill.undo() fails Refusal.nothing_to_undo
}

test "undoing a waking gives back no snap that was used since" {
  var sill = before_a_slip()
  sill.wake(1, 1)
  snap(edit sill, 1, 2)
  sill.set_lure(1, :moss)
  sill.undo()
  expect asleep(sill) == "Audrey 55 443" and sill.frame.places[1]?.leaves[2].trap.phase == :open
  expect figures(potted(sill, 1)) == "Darwin 60 444"
  expect (sill.pots[1].lure, sill.pots[1].has_umbrella) == (:moss, true)
}

test "a pot that an undo leaves empty loses its lure and umbrella" {
  var sill = before_a_slip()
  sill.wake(1, 3)
  sill.set_lure(3, :moss)
  expect sill.toggle_umbrella(3)
  sill.undo()
  expect sill == before_a_slip()
}

test "a rest isn't undone while that would take a third umbrella" {
  var sill = Garden(1)
  _ = sill.toggle_umbrella(1)
  sill.rest(1)
  expect sill.toggle_umbrella(0) and sill.toggle_umbrella(2)
  before = copy sill
  expect sill.undo() fails Refusal.no_umbrella
  expect sill == before
  _ = sill.toggle_umbrella(0)
  sill.undo()
  expect sill.pots.map(it => it.has_umbrella) == [false, true, true, false]

  // A plant that had none doesn't need one.
  sill.rest(0)
  sill.undo()
}

test "a save can't have a move whose undoing would copy a plant, lose one or happen by day" {
  var sill = before_a_slip()
  sill.rest(2)
  sill.compost(1)
  text = json.encode(sill)
  expect json.try_decode<Garden>(text) == sill
  (good, bad) = each(
    (`"id":1,`, `"id":2,`),
    (`"id":1,`, `"id":3,`),
    (`"id":1,`, `"id":4,`),
    (`"place":1`, `"place":0`),
    (`"day":1`, `"day":1,"clock":0`),
  )
  expect json.try_decode<Garden>(text.replace(good, bad)) is none
}
