// The frame's moves, compared with a plain model of who is where.
import json
import ./dice { Dice }
import ./garden { Fate, Garden, PotNumber }
import ./plant { LeafNumber, Plant }

data Card { id: Int, energy: Int, snaps: List<Int>, is_drowsy: Bool }

// Who was where before a move that can be undone.
data Earlier { move: Move, pots: List<Card?>, has_honey: List<Bool>, frame: List<Card> }

data Model {
  pots: List<Card?>,
  has_honey: List<Bool>,
  frame: List<Card> = [],
  tray: List<Int> = [],
  is_open: Bool = false,
  earlier: Earlier? = none,
}

type Move =
  | rest(PotNumber)
  | put_in(Int)
  | wake(Int, PotNumber)
  | compost(Int)
  | pot(Int, PotNumber, Fate)
  | undo

fn seedling(id: Int) -> Card { Card { id, energy: 25, snaps: [4, 4, 4], is_drowsy: false } }

// Returns false if the move is refused.
fn Model.make(edit self, move: Move) -> Bool {
  if @is_open { return false }
  has_room = @frame.size < 6
  earlier = Earlier { move, pots: @pots, has_honey: @has_honey, frame: @frame }
  match move {
    :rest(number) => {
      resident = copy @pots[number] else return false
      if not has_room { return false }
      @frame.push(resident)
      @pots[number] = none
      @has_honey[number] = false
    }
    :put_in(id) => {
      if not has_room or not @tray.has(id) { return false }
      @tray.retain(it => it != id)
      @frame.push(seedling(id))
    }
    :wake(id, number) => {
      woken = @frame.remove(@frame.find_where(it => it.id == id) else return false)
      if @pots[number] is some(resident) { @frame.push(resident) }
      @pots[number] = woken
    }
    :compost(id) => _ = @frame.remove(@frame.find_where(it => it.id == id) else return false)
    :pot(id, number, fate) => {
      if not @tray.has(id) { return false }
      if fate == :frame and @pots[number] is some(resident) {
        if not has_room { return false }
        @frame.push(resident)
      }

      @tray.retain(it => it != id)
      @pots[number] = seedling(id)
    }
    :undo => @go_back(copy @earlier else return false)
  }

  @earlier = if move is :rest(_) | :wake(_, _) | :compost(_) { earlier } else { none }
  true
}

// Everyone goes back to where they were, in the state that they're now in.
fn Model.go_back(edit self, earlier: Earlier) {
  now = Map.of(@pots.filter_map(it => it) + @frame, it => (it.id, it))
  @pots = earlier.pots.map(held => held.map(it => (now.get(it.id) else it)))
  @frame = earlier.frame.map(it => (now.get(it.id) else it))
  match earlier.move {
    :rest(number) => @has_honey[number] = earlier.has_honey[number]
    :wake(_, number) if @pots[number] is none => @has_honey[number] = false
    else => {}
  }
}

fn is_made(edit sill: Garden, move: Move) -> Bool {
  {
    match move {
      :rest(number) => sill.rest(number)
      :put_in(id) => sill.rest_seedling(id)
      :wake(id, number) => sill.wake(id, number)
      :compost(id) => sill.compost(id)
      :pot(id, number, fate) => sill.pot_seedling(id, number, fate)
      :undo => sill.undo()
    }
  } catch _ {
    return false
  }

  true
}

fn card_of(real: Plant) -> Card {
  snaps = real.leaves.map(it => it.trap.snaps_left)
  Card { id: real.seedling.id, energy: real.energy(), snaps, is_drowsy: real.is_drowsy }
}

fn cards_on(sill: Garden) -> List<Card?> { sill.pots.map(pot => pot.plant.map(it => card_of(it))) }

// Usually one of these, and now and then a plant that may be anywhere, or gone.
fn one_of(ids: [Int], edit dice: Dice) -> Int {
  if ids.is_empty() or dice.one_in(8) {
    dice.between(1, 20)
  } else {
    ids[dice.between(0, ids.size - 1)]
  }
}

fn draw_move(model: Model, number: PotNumber, edit dice: Dice) -> Move {
  (waiting, sleeping) =
    (one_of(model.tray, edit dice), one_of(model.frame.map(it => it.id), edit dice))
  match dice.between(0, 12) {
    0..=1 => :rest(number)
    2..=3 => :put_in(waiting)
    4..=6 => :wake(sleeping, number)
    7 => :compost(sleeping)
    8 => :pot(waiting, number, :frame)
    9 => :pot(waiting, number, :compost)
    else => :undo
  }
}

// What happens to a plant while it's in a pot is left to the other tests, and copied from the sill.
test "every plant is where the moves left it, with what it had less 1 for each night asleep" (
  seed: u32,
) {
  var sill = Garden(seed), dice = Dice(seed)
  var model = Model { pots: cards_on(sill), has_honey: [false, false, false, false] }
  for _ in 0..80 {
    number: PotNumber = dice.between(0, 3)
    match dice.between(0, 19) {
      0 | 1 if not model.is_open => if dice.one_in(2) {
        sill.open_window()
        (model.is_open, model.earlier) = (true, none)
      }
      0..=5 if model.is_open => {
        sill.run_until_night()
        for edit sleeper in model.frame {
          (sleeper.energy, sleeper.is_drowsy) = (sleeper.energy - 1, true)
        }

        model.frame.retain(it => it.energy > 0)
        (model.pots, model.is_open) = (cards_on(sill), false)
        model.has_honey = sill.pots.map(it => it.lure is not none)
        expect model.pots.all(it => it?.is_drowsy != true)
      }
      2..=4 if not sill.has_sown_today => {
        sill.sow_wild()
        model.tray = sill.tray.seedlings.map(it => it.id)
        model.earlier = none
      }
      5..=8 => {
        leaf: LeafNumber = dice.between(0, 2)
        for _ in 0..dice.between(1, 2) { sill.tickle(number, leaf, 0) }
        model.pots = cards_on(sill)
      }
      9 => {
        sill.set_lure(number, :honey)
        model.has_honey[number] = true
      }
      else => {
        (move, before) = (draw_move(model, number, edit dice), copy sill)
        is_allowed = model.make(move)
        expect is_made(edit sill, move) == is_allowed
        expect is_allowed or sill == before
      }
    }

    sleepers = sill.frame.sleepers()
    expect sleepers.map(it => card_of(it)).sorted_by(it => it.id)
      == model.frame.sorted_by(it => it.id)
    expect cards_on(sill) == model.pots and sill.tray.seedlings.map(it => it.id) == model.tray
    expect sill.pots.map(it => it.lure is not none) == model.has_honey
    expect (sill.last_move is none) == (model.earlier is none)
    for sleeper in sleepers {
      expect sleeper.leaves.all(it => it.trap.charge == 0 and it.trap.phase is :open | :spent)
    }
  }

  expect json.decode<Garden>(json.encode(sill)) == sill
}
