import json

const keen = Genes { memory: 150, closing_time: 5, hairs: [70, 70, 70], blush: 0 }

// Everything that follows from one visit, apart from touches that only added charge.
fn visit(insect: Insect, genes: Genes, seed: Int = 1) -> List<Text> {
  var leaf = Leaf(), dice = Dice(seed), story = List<Text>()
  leaf.welcome(insect, edit dice)
  while leaf.visitor is not none {
    match leaf.advance(genes, edit dice) else continue {
      :touch(touch) => if touch.response != :charged { story.push(touch.response.name) }
      :escape(_) => story.push("escape")
      :slip(_) => story.push("slip")
      :meal(_) => story.push("meal")
      :splash(_) => panic("it isn't raining")
    }
  }

  story
}

const eaten: List<Text> = ["snapped", "counted", "counted", "began_digesting", "meal"]

test "a fly snaps the trap, struggles three times and is digested" {
  expect visit(:fly, keen) == eaten
}

test "a fly gets out of a slow trap" {
  expect visit(:fly, Genes { ..keen, closing_time: 50 }) == ["snapped", "escape"]
}

test "a fly never finds hairs that are deep inside" (seed: u16) {
  expect visit(:fly, Genes { ..keen, hairs: [10, 10, 10] }, seed: seed) == []
}

test "a beetle's steps are too far apart for a short memory" (seed: u16) {
  expect visit(:beetle, Genes { ..keen, memory: 25, hairs: [16, 16, 16] }, seed: seed) == []
}

test "a gnat slips out before it has struggled enough to be digested" {
  expect visit(:gnat, Genes { ..keen, hairs: [78, 78, 78] }) == ["snapped", "counted", "slip"]
}

test "every visit ends, in one of four ways" (insect: Insect, genes: Genes, seed: u16) {
  story = visit(insect, genes, seed: seed)
  expect story == []
    or story == eaten
    or story == ["snapped", "escape"]
    or (insect == :gnat and story == ["snapped", "counted", "slip"])
}

test "any two causes snap a trap alike" (first: Cause, second: Cause) {
  var leaf = Leaf(), dice = Dice(1)
  expect snaps_in(leaf.touch(0, first, edit dice)) == 0
  expect snaps_in(leaf.touch(5, second, edit dice)) == 1
}

test "rain snaps a trap, but never makes it digest" {
  var leaf = Leaf(), dice = Dice(1)
  for _ in 0..30 * per_second {
    _ = leaf.catch_drop(keen, edit dice)
    _ = leaf.advance(keen, edit dice)
    expect leaf.trap.struggles == 0
  }

  expect leaf.trap.phase == :spent
}

test "a trap that's tickled into digesting gets no meal, and a visitor on its way turns back" {
  var leaf = Leaf(), dice = Dice(1)
  leaf.welcome(:fly, edit dice)
  for tick in 0..log_span + per_second {
    if tick < 10 { _ = leaf.touch(0, :tickle, edit dice) }
    if tick == 10 { expect leaf.trap.phase == :digesting }
    expect leaf.advance(keen, edit dice) is none
  }

  expect leaf.is_free() and leaf.log.is_empty()
}

// A fly is on it, and a tickle has just set it off.
fn sprung_leaf(genes: Genes, edit dice: Dice) -> Leaf {
  var leaf = Leaf()
  leaf.welcome(:fly, edit dice)
  while leaf.visitor?.activity == :arriving { _ = leaf.advance(genes, edit dice) }
  while leaf.trap.phase == :open { _ = leaf.touch(0, :tickle, edit dice) }
  leaf
}

test "an insect that has got clear is never felt inside" (seed: u16) {
  slow = Genes { ..keen, closing_time: 50 }
  var dice = Dice(seed)
  var leaf = sprung_leaf(slow, edit dice)
  while leaf.visitor is not none {
    expect leaf.advance(slow, edit dice) is none | some(:escape(:fly))
    expect leaf.trap.struggles == 0
  }

  expect leaf.trap.phase == :shut
}

test "a trap that gives up waiting lets its visitor go, and gets no meal" {
  var dice = Dice(1)
  var leaf = sprung_leaf(keen, edit dice)
  while leaf.trap.phase != :shut { _ = leaf.advance(keen, edit dice) }

  // No insect lies still for this long, but a save could say that one does.
  leaf.visitor = leaf.visitor.map(prey => Visitor { ..prey, duration: 2 * trap.patience })
  for _ in 0..10 * per_second { expect leaf.advance(keen, edit dice) is none }
  expect leaf.is_free() and leaf.trap.snaps_left == 3
}

test "a saved leaf can't have an insect caught in an open trap, or a touch that's yet to come" {
  var leaf = Leaf(), dice = Dice(1)
  leaf.welcome(:fly, edit dice)
  _ = leaf.touch(0, :tickle, edit dice)
  text = json.encode(leaf)
  expect json.try_decode<Leaf>(text) == leaf
  expect json.try_decode<Leaf>(text.replace("arriving", "caught")) is none
  expect json.try_decode<Leaf>(text.replace(`"at":0`, `"at":1`)) is none
}
