import ./garden { Garden }
import ./genes { Genes }

test "a medal needs its full pass mark" {
  expect [-5, 44, 45, 59, 60, 74, 75, 100].map(score => medal_for(:spring, score))
    == [none, none, :bronze, :bronze, :silver, :silver, :gold, :gold]
}

test "each show enters the plant that suits its own season" {
  plants = [
    Seedling {
      id: 1,
      name: "Quick",
      genes: Genes { memory: 19, closing_time: 6, hairs: [55, 59, 50], blush: 0 },
    },
    Seedling {
      id: 2,
      name: "Deep",
      genes: Genes { memory: 90, closing_time: 18, hairs: [14, 14, 14], blush: 0 },
    },
  ]
  expect judge(:summer, plants)?.entrant.name == "Quick"
  expect judge(:autumn, plants)?.entrant.name == "Deep"
  expect judge(:spring, []) is none
}

// In spring Audrey scores 41, and Darwin and Mabel both score -1.
test "a sleeper is only missed if it would outscore every plant on the sill" {
  [audrey, darwin, mabel] =
    Garden(1).pots.filter_map(it => it.plant?.seedling) else panic("there are three founders")
  expect best_left_out(:spring, [darwin, audrey], [mabel])?.entrant == audrey
  expect best_left_out(:spring, [darwin], [])?.entrant == darwin
  expect best_left_out(:spring, [darwin], [mabel]) is none
  expect best_left_out(:spring, [darwin], [audrey]) is none
  expect best_left_out(:summer, [audrey], [mabel, darwin]) is none
  expect best_left_out(:spring, [], []) is none
}
