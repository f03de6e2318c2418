import ./rules/dice { Dice }
import ./rules/genes { Genes }
import ./rules/insects { Insect }

// Each caption of a visit, from the snap on.
fn captions(insect: Insect, closing_time: trap.ClosingTime) -> List<Text> {
  inherited = Genes { memory: 150, closing_time, hairs: [70, 70, 70], blush: 0 }
  var watched = Leaf(), dice = Dice(1), seen = List<Text>()
  watched.welcome(insect, edit dice)
  for _ in 0..20 * ticks.per_second {
    _ = watched.advance(inherited, edit dice)
    if watched.trap.phase != :open and not seen.has(caption(watched)) {
      seen.push(caption(watched))
    }
  }

  seen
}

expect captions(:fly, 5) == [
  "Snap! A fly set it off.",
  "A fly set it off. Touches inside: 0 of 3.",
  "A fly set it off. Touches inside: 1 of 3.",
  "A fly set it off. Touches inside: 2 of 3.",
  "Digesting a fly.",
  "Reopening, with 3 snaps left.",
]

expect captions(:fly, 50).has("The fly got away. Touches inside: 0 of 3.")
expect captions(:gnat, 5).has("The gnat slipped between the teeth. Touches inside: 1 of 3.")

test "the lens only leaves a tickled leaf once it's said to be resting or worn out" (
  inherited: Genes,
  gaps: List<u8>,
) {
  var watched = Leaf(), dice = Dice(1)
  for gap in gaps[..min(gaps.size, 8)].map(it => Int(it)) + [20 * ticks.per_second] {
    _ = watched.touch(0, :tickle, edit dice)
    for _ in 0..gap {
      _ = watched.advance(inherited, edit dice)
      if watched.has_nothing_to_watch() {
        expect caption(watched).starts_with("Resting.") or caption(watched).starts_with("Worn out.")
      }
    }
  }

  expect watched.has_nothing_to_watch()
}
