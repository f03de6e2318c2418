expect [1, 4, 60, 61, 124].map(id => name_for(id))
  == ["Audrey", "Nipper", "Rufus", "Audrey 2", "Nipper 3"]

expect Set.of(names).size == names.size

test "each sowing replaces the last, with seedlings of its own" {
  var tray = Tray(4), dice = Dice(1)
  tray.sow_wild(edit dice)
  (mother, father) = (Seedling { ..tray.seedlings[0], generation: 5 }, copy tray.seedlings[1])
  tray.sow_cross(mother, father, edit dice)
  expect tray.seedlings.map(it => it.id) == [10, 11, 12, 13, 14, 15]
  expect tray.seedlings.all(it => it.generation == 6 and it.parents == ["Nipper", "Dido"])
}

test "a sowing draws on the genes of both parents" {
  var tray = Tray(4), dice = Dice(1)
  quick = genes.Genes { memory: 10, closing_time: 5, hairs: [80, 80, 80], blush: 0 }
  slow = genes.Genes { ..quick, memory: 150 }
  tray.sow_cross(
    Seedling { id: 1, name: "Quick", genes: quick },
    Seedling { id: 2, name: "Slow", genes: slow },
    edit dice,
  )
  expect 0 < tray.seedlings.count(it => it.genes.memory < 50) < capacity
}
