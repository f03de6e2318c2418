// A leaf is a trap, whoever is on it, and a log of what has lately happened there.
import json { Json }
import ./dice { Dice }
import ./genes { Genes }
import ./hairs { Hair, Spot }
import ./insects { Insect, Visitor }
import ./laws
import ./ticks { per_second }
import ./trap { Response, Trap }

// The log goes back far enough for the longest memory to have faded to nothing.
pub const log_span = 30 * per_second
pub const drop_reach = 19

pub type Cause = raindrop | tickle | visitor(Insect)
pub Cause is Json

// `charge` is what the trap held just before the touch.
pub data Touch is Json { cause: Cause, hair: Hair, charge: Int, response: Response }

pub type Event = touch(Touch) | splash(Spot) | escape(Insect) | slip(Insect) | meal(Insect)
pub Event is Json
pub data Entry is Json { key number: Int, at: Int, event: Event }

pub type Leaf {
  pub readonly trap: Trap = Trap(),
  pub readonly visitor: Visitor? = none,
  // The leaf's age in ticks.
  pub readonly now: Int = 0,
  pub readonly log: List<Entry> = [],
}
  claim if @visitor is some(visitor) { can_be_on(visitor, @trap) }
  claim @log.all(entry => entry.at <= @now)

pub Leaf is Json

// Nothing strolls on a closed trap, and nothing is held in an open one.
spec fn can_be_on(visitor: Visitor, host: Trap) -> Bool {
  match visitor.activity {
    :arriving | :wandering => host.phase == :open
    :bolting => host.phase == :closing
    :caught => host.phase is :shut | :digesting
    :leaving => true
  }
}

pub fn Leaf.new() -> Leaf { Leaf {} }

// The snaps that an event reports, which is one or none.
pub fn snaps_in(event: Event?) -> Int {
  if event is some(:touch(touch)) and touch.response == :snapped { 1 } else { 0 }
}

fn Leaf.record(edit self, event: Event) -> Event {
  @log.push(Entry { number: (@log.last()?.number else 0) + 1, at: @now, event })
  event
}

pub fn Leaf.is_free(self) -> Bool { @trap.phase == :open and @visitor is none }

pub fn Leaf.welcome(edit self, insect: Insect, edit dice: Dice) {
  if @is_free() { @visitor = Visitor(insect, edit dice) }
}

// Every touch comes through here, and its cause only goes in the log.
pub fn Leaf.touch(edit self, hair: Hair, cause: Cause, edit dice: Dice) -> Event {
  claim laws.is_touched_once(old self, self)
  claim @log.last()?.event == result
  claim result is :touch(it) and (it.cause, it.hair, it.charge) == (cause, hair, old @trap.charge)
  claim @trap.snaps_left == old @trap.snaps_left - snaps_in(result)
  claim (snaps_in(result) == 1)
    == (old @trap.phase == :open and old @trap.charge + trap.touch_charge > trap.threshold)

  charge = @trap.charge
  response = @trap.touch()
  if response == :snapped {
    if edit @visitor is some(visitor) { visitor.startle(edit dice) }
  }

  @record(:touch(Touch { cause, hair, charge, response }))
}

// Lets a raindrop fall on the leaf. It can't get inside a trap that has closed.
pub fn Leaf.catch_drop(edit self, genes: Genes, edit dice: Dice) -> Event? {
  claim @trap.snaps_left == old @trap.snaps_left - snaps_in(result)
  claim if old @trap.phase != :open { @trap == old @trap }

  // On an open one it leaves a splash, and is one touch just when that reaches a hair.
  claim if old @trap.phase == :open {
    match @log[old @log.size..].map(entry => entry.event) {
      [:splash(spot)] => not hairs.reaches_any(spot, drop_reach, genes)
      [:splash(spot), :touch(it)] =>
        it.cause == :raindrop and hairs.reaches(spot, drop_reach, it.hair, genes)
      else => false
    }
  }

  if @trap.phase != :open { return none }

  // The lobes stand in a V, so more drops strike near the rim than deep inside.
  side = if dice.one_in(2) { -1 } else { 1 }
  spot = Spot { x: side * max(dice.between(0, 88), dice.between(0, 88)), y: dice.between(-64, 64) }
  _ = @record(:splash(spot))
  @touch(try hairs.brushed(spot, drop_reach, genes), :raindrop, edit dice)
}

// Lets one tick pass.
pub fn Leaf.advance(edit self, genes: Genes, edit dice: Dice) -> Event? {
  claim laws.is_a_tick_later(old self, self, genes)
  claim @trap.snaps_left == old @trap.snaps_left - snaps_in(result)

  // There's no meal without digestion, and no closure on a leaf that has been left alone.
  claim (if result is some(:meal(insect)) { insect.meal } else { 0 })
    == laws.food_from(old self, self)
  claim if result is some(:meal(_)) { old @trap.phase == :digesting }
  claim if old @visitor is none { result is none }

  // An open trap is touched once for each foot that comes down on a hair, and by nothing else.
  claim if old @trap.phase == :open {
    laws.latest_touches(self) == (if steps_on_a_hair(old @visitor, genes) { 1 } else { 0 })
  }

  @now += 1
  if @log.first() is some(oldest) and oldest.at < @now - log_span { _ = @log.remove(0) }

  was_digesting = @trap.phase == :digesting
  @trap.wait(genes.memory, genes.closing_time)
  edit visitor = @visitor else return none
  has_arrived = visitor.advance()
  if visitor.activity == :caught and @trap.phase is not :shut | :digesting {
    // A trap that gives up waiting lets its visitor go.
    if not was_digesting {
      visitor.leave()
      return none
    }

    insect = visitor.insect
    @visitor = none
    return @record(:meal(insect))
  }

  if visitor.activity == :bolting and @trap.phase == :shut {
    visitor.struggle(edit dice)
    return none
  }

  if has_arrived { @end_move(genes, edit dice) } else { none }
}

spec fn steps_on_a_hair(guest: Visitor?, genes: Genes) -> Bool {
  guest is some(walker)
    and walker.activity is :arriving | :wandering
    and walker.steps_left > 0
    and walker.elapsed + 1 >= walker.duration
    and hairs.reaches_any(walker.to, walker.insect.reach, genes)
}

// The visitor has got to where it was going.
fn Leaf.end_move(edit self, genes: Genes, edit dice: Dice) -> Event? {
  edit visitor = @visitor else return none
  (insect, spot) = (visitor.insect, visitor.to)
  match visitor.activity {
    :arriving | :wandering => {
      if visitor.steps_left <= 0 {
        visitor.leave()
        return none
      }

      visitor.wander(edit dice)
      @touch(try hairs.brushed(spot, insect.reach, genes), :visitor(insect), edit dice)
    }
    :bolting => {
      visitor.leave()
      @record(:escape(insect))
    }
    :caught if @trap.phase == :shut => {
      if insect == :gnat and @trap.struggles > 0 {
        visitor.leave()
        return @record(:slip(insect))
      }

      // There's so little room in a shut trap that every struggle finds a hair.
      visitor.struggle(edit dice)
      @touch(dice.between(0, 5), :visitor(insect), edit dice)
    }
    :caught => none
    :leaving => {
      @visitor = none
      none
    }
  }
}

// Lets time pass with nobody on it and no rain, until its trap is at rest.
pub fn Leaf.come_to_rest(edit self, genes: Genes) {
  claim laws.is_empty_and_at_rest(self)
  claim @trap.snaps_left == old @trap.snaps_left and @log == old @log

  @visitor = none
  while not @trap.is_at_rest() {
    @now += 1
    @trap.wait(genes.memory, genes.closing_time)
  }
}

// Whether nobody is on it, nothing has happened to it for a couple of seconds, and it has got over
// any tickle.
pub fn Leaf.has_nothing_to_watch(self) -> Bool {
  if @visitor is not none or @log.any(entry => @now - entry.at < 2 * per_second) { return false }
  was_tickled = @log.any(entry => entry.event is :touch(touch) and touch.cause == :tickle)
  not was_tickled or (@trap.phase is :open | :spent and @trap.charge <= trap.faint_charge)
}
