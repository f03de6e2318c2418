// The cold frame, where plants sleep until they're wanted. Only this file can change a sleeper.
import json { Json }
import ./laws
import ./plant { Plant }

pub const capacity = 6

// The night's report names a sleeper that has this much energy or less.
pub const low_energy = 3

pub type Place = Int where 0 <= it < capacity

// How a sleeper's night went. It has died if `energy` isn't above zero.
pub data Nap is Json { id: Int, name: Text, energy: Int }

pub type ColdFrame { pub readonly places: [Plant?; 6] = [none, none, none, none, none, none] }
  // No charge or closure is kept for when a plant wakes.
  claim every place in 0..capacity {
    if @places[place] is some(sleeper) {
      every i in 0..3 { laws.is_empty_and_at_rest(sleeper.leaves[i]) }
    }
  }

pub ColdFrame is Json

pub fn ColdFrame.new() -> ColdFrame { ColdFrame {} }

pub fn ColdFrame.sleepers(self) -> List<Plant> { @places.filter_map(it => it) }

pub fn ColdFrame.free_place(self) -> Place? { Place.of(try @places.find_where(it => it is none)) }

pub fn ColdFrame.place_of(self, id: Int) -> Place? {
  Place.of(try @places.find_where(it => it?.seedling.id == id))
}

// Puts a plant or nothing in that place, and hands back whatever was there.
pub fn ColdFrame.exchange(edit self, place: Place, take newcomer: Plant?) -> Plant? {
  claim result == old @places[place]
  claim laws.is_put_to_rest(old newcomer, @places[place])
  claim every other in 0..capacity { other == place or @places[other] == old @places[other] }

  if edit newcomer is some(sleeper) { sleeper.come_to_rest() }
  replace(edit @places[place], newcomer)
}

pub fn ColdFrame.pass_night(edit self) -> List<Nap> {
  claim laws.frame_has_slept(old self, self)

  var naps = List<Nap>()
  for place in 0..capacity {
    edit sleeper = @places[place] else continue
    sleeper.sleep_in_frame()
    nap = Nap { id: sleeper.seedling.id, name: sleeper.seedling.name, energy: sleeper.energy() }
    if nap.energy <= 0 { @places[place] = none }
    naps.push(nap)
  }

  naps
}
