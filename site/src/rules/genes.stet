// What a plant inherits.
import json { Json }
import ./dice { Dice }
import ./trap { ClosingTime, Memory }

// How far a hair stands from the midrib, where the rim is 100.
pub type HairPosition = Int where 10 <= it <= 80

// How red the inside of a trap is. It does nothing but show who takes after whom.
pub type Blush = Int where 0 <= it <= 100

pub data Genes is Json {
  memory: Memory,
  closing_time: ClosingTime,
  // From the tip to the stalk. The two lobes mirror each other.
  hairs: [HairPosition; 3],
  blush: Blush,
}

// A faster snap takes more energy.
pub fn Genes.snap_cost(self) -> Int {
  claim 3 <= result <= 12

  3 + 45 / @closing_time
}

pub fn wild(edit dice: Dice) -> Genes {
  Genes {
    memory: dice.between(28, 80),
    closing_time: dice.between(13, 30),
    hairs: [dice.between(25, 70), dice.between(25, 70), dice.between(25, 70)],
    blush: dice.between(0, 100),
  }
}

spec fn is_near_time(child: Int, parent: Int) -> Bool {
  (child - parent).abs() <= parent * 2 / 5 + 1
}

spec fn is_near_hair(child: Int, parent: Int) -> Bool { (child - parent).abs() <= 22 }

pub spec fn takes_after(child: Genes, mother: Genes, father: Genes) -> Bool {
  (is_near_time(child.memory, mother.memory) or is_near_time(child.memory, father.memory))
    and (is_near_time(child.closing_time, mother.closing_time)
      or is_near_time(child.closing_time, father.closing_time))
    and every i in 0..3 {
      is_near_hair(child.hairs[i], mother.hairs[i]) or is_near_hair(child.hairs[i], father.hairs[i])
    }
}

// Each trait comes from one parent or the other, and drifts a little on the way.
pub fn cross(mother: Genes, father: Genes, edit dice: Dice) -> Genes {
  claim takes_after(result, mother, father)

  memory = either(mother.memory, father.memory, edit dice)
  closing_time = either(mother.closing_time, father.closing_time, edit dice)
  Genes {
    memory: dice.around(memory, time_drift(memory)).clamp(10, 150),
    closing_time: dice.around(closing_time, time_drift(closing_time)).clamp(5, 50),
    hairs: [
      inherit_hair(mother.hairs[0], father.hairs[0], edit dice),
      inherit_hair(mother.hairs[1], father.hairs[1], edit dice),
      inherit_hair(mother.hairs[2], father.hairs[2], edit dice),
    ],
    blush: dice.around(either(mother.blush, father.blush, edit dice), 25).clamp(0, 100),
  }
}

// A time drifts in proportion to its length, so that a quick reflex can still be tuned finely.
fn time_drift(ticks: Size) -> Size { ticks * 2 / 5 + 1 }

fn inherit_hair(mother: HairPosition, father: HairPosition, edit dice: Dice) -> HairPosition {
  dice.around(either(mother, father, edit dice), 22).clamp(10, 80)
}

fn either(mother: Int, father: Int, edit dice: Dice) -> Int {
  if dice.one_in(2) { mother } else { father }
}
