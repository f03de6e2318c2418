// The rules count time in whole ticks, so a day plays out the same way on every screen.

pub const tick_ms = 20
pub const per_second = 1000 / tick_ms

pub fn to_seconds(ticks: Int) -> F64 { F64(ticks) / F64(per_second) }
