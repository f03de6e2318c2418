// The chart of a leaf's charge over the last few seconds.
import ../rules/leaf { Leaf, Touch }
import ../rules/ticks { per_second }
import ../rules/trace { Sample }
import ../rules/trap { Memory }
import ../words

const right = 310
const baseline = 100

// One unit across is one tick, and four up are a microcoulomb.
fn x_of(age: Int) -> Int { right - age }
fn y_of(charge: Int) -> F64 { F64(baseline) - 4.0 * F64(charge) / F64(trap.microcoulomb) }

// Flat stretches are most of the line, and need only their ends.
fn line_through(samples: [Sample]) -> Text {
  var points = List<Text>()
  for i, sample in samples {
    is_flat = 0 < i < samples.size - 1
      and samples[i - 1].charge == 0
      and sample.charge == 0
      and samples[i + 1].charge == 0
    if not is_flat {
      points.push("{x_of(sample.age)},{y_of(sample.charge).to_fixed(1)}")
    }
  }

  points.join(" ")
}

pub view Scope(leaf: Leaf, memory: Memory) {
  live line = line_through(trace.of(leaf, memory))
  live threshold_y = y_of(trap.threshold)

  <figure class="scope">
    <figcaption>
      "Charge, last {trace.span / per_second} seconds"
      <strong class="charge">{words.microcoulombs(leaf.trap.charge)}</strong>
    </figcaption>
    <svg viewBox="0 -4 320 124" role="img" aria-label="A chart of the trap's charge">
      for second in 0..=trace.span / per_second {
        <line
          class="grid"
          x1={x_of(second * per_second)}
          x2={x_of(second * per_second)}
          y1="0"
          y2={baseline}
        />
      }
      <line class="threshold" x1={x_of(trace.span)} x2={right} y1={@threshold_y} y2={@threshold_y}/>
      <text class="threshold-label" x={x_of(trace.span) + 3} y={@threshold_y - 5.0}>
        "Snaps above {trap.threshold / trap.microcoulomb} µC"
      </text>
      <polygon class="area" points="{x_of(trace.span)},{baseline} {@line} {right},{baseline}"/>
      <polyline class="trace" points={@line}/>
      <circle class="pen" cx={right} cy={y_of(leaf.trap.charge)} r="3.5"/>
      for entry in leaf.log {
        if leaf.now - entry.at <= trace.span
            and entry.event is :touch(touch)
            and touch.response != :ignored {
          <Mark touch={touch} x={x_of(leaf.now - entry.at)}/>
        }
      }
    </svg>
  </figure>
}

// The trap can't know what touched it, but you can, by the sign under each touch.
view Mark(touch: Touch, x: Int) {
  <g
    class="mark"
    data-cause={words.cause_name(touch.cause)}
    transform="translate({x} {baseline + 11})"
  >
    match touch.cause {
      :raindrop => <path class="drop" d="M0-7Q9 6 0 6Q-9 6 0-7Z"/>
      :tickle => <path class="feather" d="M-5 7L-2 1Q-3-6 6-7Q6 2-1 2Z"/>
      :visitor(_) => <path
        class="bug"
        d="M-6-5L6 5M6-5L-6 5M-7 0H7M0-5a3 5 0 0 0 0 10a3 5 0 0 0 0-10"
      />
    }
    if touch.response is :counted | :began_digesting { <path class="struggle" d="M0-11V-27"/> }
  </g>
}
