const plant = Genes { memory: 50, closing_time: 20, hairs: [20, 50, 80], blush: 0 }

expect spot_of(0, plant) == Spot { x: -20, y: -42 }
expect spot_of(5, plant) == Spot { x: 80, y: 42 }

test "a hair is brushed just as far as the reach goes, on either lobe" {
  expect brushed(Spot { x: 62, y: 16 }, 20, plant) == 4
  expect brushed(Spot { x: -62, y: 16 }, 20, plant) == 1
  expect brushed(Spot { x: 62, y: 17 }, 20, plant) is none
}
