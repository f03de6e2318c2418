// The recent history of a leaf's charge, replayed from its log.
import ./leaf { Leaf }
import ./ticks { per_second }
import ./trap { Charge, Memory }

pub const span = 6 * per_second

// `age` is how many ticks ago it was.
pub data Sample { age: Int, charge: Int }

// There's a sample for each tick, oldest first, and another for each jump. The jump that snaps the
// trap is the only one to go over the threshold.
pub fn of(watched: Leaf, memory: Memory) -> List<Sample> {
  var samples = List<Sample>(), next = 0
  var charge: Charge = 0
  start = min(watched.log.first()?.at else watched.now, watched.now - span)
  for tick in start..=watched.now {
    age = watched.now - tick
    charge = trap.fade(charge, memory)
    samples.push(Sample { age, charge })
    while watched.log.get(next) is some(entry) and entry.at == tick {
      next += 1
      :touch(touch) = entry.event else continue
      if touch.response is not :charged | :snapped { continue }

      peak = touch.charge + trap.touch_charge
      samples.push(Sample { age, charge: peak })
      charge = Charge.of(peak) else 0
      if touch.response == :snapped { samples.push(Sample { age, charge }) }
    }
  }

  samples.filter(sample => sample.age <= span)
}
