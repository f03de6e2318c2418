// The creatures that come to the sill, and how one moves about on a trap.
import json { Json }
import ./dice { Dice }
import ./hairs { Spot }

// Each walks within `roam` of its `haunt`, which is a distance from the midrib, and brushes any
// hair within `reach`. `pace` is the usual ticks between steps, and `bolt` the usual ticks to get
// clear.
pub table Insect | plural: Str | meal: Int | flies: Bool | haunt: Int | roam: Size | reach: Int
    | pace: Size | steps: Int | bolt: Size {
  gnat   | "gnats"   | 1  | true  | 74 | 16 | 18 | 16 | 6 | 60
  fly    | "flies"   | 20 | true  | 66 | 16 | 25 | 15 | 6 | 19
  moth   | "moths"   | 22 | true  | 56 | 26 | 26 | 30 | 4 | 18
  spider | "spiders" | 18 | false | 40 | 14 | 22 | 36 | 4 | 25
  beetle | "beetles" | 24 | false | 18 | 14 | 24 | 66 | 4 | 44
}

pub type Activity = arriving | wandering | bolting | caught | leaving

// A visitor is always partway through a move from one spot to another.
pub data Visitor is Json {
  insect: Insect,
  activity: Activity,
  from: Spot,
  to: Spot,
  elapsed: Int = 0,
  duration: Int,
  steps_left: Int,
} where 0 <= elapsed <= duration and duration >= 1

const travel_time = 45
const rest_time = 15
const struggle_time = 25
const rim = 100

pub fn Visitor.new(insect: Insect, edit dice: Dice) -> Visitor {
  side = if dice.one_in(2) { -1 } else { 1 }
  Visitor {
    insect,
    activity: :arriving,
    from: far_off(insect, side),
    to: foothold(insect, side, edit dice),
    duration: travel_time,
    steps_left: insect.steps,
  }
}

// Those with wings come and go through the air, and the others by the stalk.
fn far_off(insect: Insect, side: Int) -> Spot {
  if insect.flies { Spot { x: side * 260, y: -240 } } else { Spot { x: 0, y: 210 } }
}

fn foothold(insect: Insect, side: Int, edit dice: Dice) -> Spot {
  Spot { x: side * dice.around(insect.haunt, insect.roam), y: dice.between(-56, 56) }
}

fn Visitor.side(self) -> Int {
  if @to.x < 0 { -1 } else { 1 }
}

pub fn Visitor.spot(self) -> Spot {
  Spot {
    x: @from.x + (@to.x - @from.x) * @elapsed / @duration,
    y: @from.y + (@to.y - @from.y) * @elapsed / @duration,
  }
}

fn Visitor.head_for(edit self, to: Spot, activity: Activity, duration: Int) {
  self = Visitor { ..self, activity, from: @spot(), to, elapsed: 0, duration }
}

// Moves on by one tick, and returns true if that ends the move.
pub fn Visitor.advance(edit self) -> Bool {
  if @elapsed < @duration { @elapsed += 1 }
  @elapsed == @duration
}

// Sets off on its next step. After the last, it rests for a moment where it is.
pub fn Visitor.wander(edit self, edit dice: Dice) {
  @steps_left -= 1
  if @steps_left <= 0 { return @head_for(@to, :wandering, rest_time) }
  pace = dice.around(@insect.pace, @insect.pace / 3)
  @head_for(foothold(@insect, @side(), edit dice), :wandering, pace)
}

pub fn Visitor.leave(edit self) { @head_for(far_off(@insect, @side()), :leaving, travel_time) }

// The lobes have begun to move. One that's on them runs for the rim, and one that isn't turns back.
pub fn Visitor.startle(edit self, edit dice: Dice) {
  match @activity {
    :arriving => @leave()
    :wandering => {
      exit = Spot { x: @side() * rim, y: @spot().y }
      @head_for(exit, :bolting, dice.around(@insect.bolt, @insect.bolt * 3 / 5))
    }
    else => {}
  }
}

pub fn Visitor.struggle(edit self, edit dice: Dice) {
  @head_for(
    Spot { x: @side() * dice.between(35, 55), y: dice.between(-25, 25) },
    :caught,
    struggle_time,
  )
}
