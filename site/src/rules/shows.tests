import ./genes { Genes }

test "a medal needs its full pass mark" {
  expect [-5, 44, 45, 59, 60, 74, 75, 100].map(score => medal_for(:spring, score))
    == [none, none, :bronze, :bronze, :silver, :silver, :gold, :gold]
}

test "each show enters the plant that suits its own season" {
  plants = [
    Seedling {
      id: 1,
      name: "Quick",
      genes: Genes { memory: 19, closing_time: 6, hairs: [55, 59, 50], blush: 0 },
    },
    Seedling {
      id: 2,
      name: "Deep",
      genes: Genes { memory: 90, closing_time: 18, hairs: [14, 14, 14], blush: 0 },
    },
  ]
  expect judge(:summer, plants)?.entrant.name == "Quick"
  expect judge(:autumn, plants)?.entrant.name == "Deep"
  expect judge(:spring, []) is none
}
