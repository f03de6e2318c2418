// Random numbers that a seed repeats. Unlike the library's generator, this is one small number, so
// it can be saved with the game, and reloading the page doesn't roll anything afresh.
import json { Json }

const modulus = 2_147_483_647

pub type Dice { state: Int } where 0 <= state < modulus

pub Dice is Json

pub fn Dice.new(seed: Int) -> Dice {
  // Seeds that are close together would otherwise give sequences that are alike.
  var mixed = u32.wrap(seed) *% 0x9E37_79B1
  mixed = (mixed ^ (mixed >> 15)) *% 0x85EB_CA6B
  mixed = mixed ^ (mixed >> 13)
  Dice { state: Int(mixed) % (modulus - 1) + 1 }
}

// This is Park and Miller's generator.
pub fn Dice.between(edit self, low: Int, high: Int) -> Int {
  require low <= high
  claim low <= result <= high

  @state = @state * 48_271 % modulus
  low + @state % (high - low + 1)
}

pub fn Dice.one_in(edit self, count: Int) -> Bool { @between(1, count) == 1 }

// A number within `spread` of `middle`, which is likeliest to be near the middle.
pub fn Dice.around(edit self, middle: Int, spread: Size) -> Int {
  claim middle - spread <= result <= middle + spread

  middle + @between(0, spread) - @between(0, spread)
}
