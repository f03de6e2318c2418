// The outlines of a trap's right lobe, in the units of rules/hairs. `fold` runs from 0, wide open,
// to 1, shut. The left lobe is the mirror image.
import math { pi }
import ../rules/trap { ClosingTime, Trap }

const tooth_count = 13
const tooth_length = 34.0

pub fn fold_of(state: Trap, closing_time: ClosingTime) -> F64 {
  match state.phase {
    :open => 0.0
    :closing => F64(state.timer + 1) / F64(closing_time)
    :reopening => 1.0 - F64(state.timer + 1) / F64(trap.reopening_time)
    :shut | :digesting | :spent => 1.0
  }
}

// As the lobe rises toward the viewer it looks narrower, and its rim swings in to the midrib.
pub fn width(fold: F64) -> F64 { 1.0 - 0.42 * fold }
pub fn rim(fold: F64) -> F64 { 1.0 - fold }

pub fn outline(scale: F64) -> Text {
  (near, far) = ((35.0 * scale).to_fixed(1), (100.0 * scale).to_fixed(1))
  "M0 -88C{near} -110 {far} -84 {far} 0C{far} 84 {near} 110 0 88Z"
}

// The lobe's green back, which shows between its outline and its rim.
pub fn shell(fold: F64) -> Text { outline(width(fold)) + outline(rim(fold)) }

// `stagger` shifts the teeth along the rim, so that those of the two lobes interlock.
pub fn teeth(fold: F64, stagger: F64) -> Text {
  var path = ""
  for tooth in 0..tooth_count {
    along = (F64(tooth) + stagger) / F64(tooth_count) * 2.0 - 1.0
    (x, y) = rim_point(along * 0.78)
    angle = along * 1.05
    tip_x = x * rim(fold) + tooth_length * angle.cos() * (pi * fold).cos()
    tip_y = y + tooth_length * angle.sin() * (1.0 - 0.5 * fold)
    (root_x, spread) = ((x - 3.0) * rim(fold), 4.0 * angle.sin() * rim(fold))
    path.add(
      "M{point(root_x + spread, y - 3.5)}L{point(tip_x, tip_y)}L{point(root_x - spread, y + 3.5)}Z"
    )
  }

  path
}

// A point on the open outline, from -1 at the tip to 1 at the stalk.
fn rim_point(along: F64) -> (F64, F64) {
  (t, u) = (along.abs(), 1.0 - along.abs())
  x = 100.0 * u * u * u + 300.0 * u * u * t + 105.0 * u * t * t
  y = 252.0 * u * u * t + 330.0 * u * t * t + 88.0 * t * t * t
  (x, if along < 0.0 { -y } else { y })
}

fn point(x: F64, y: F64) -> Text { "{x.to_fixed(1)} {y.to_fixed(1)}" }
