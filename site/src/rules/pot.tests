fn all_traffic(pot: Pot, is_raining: Bool = false) -> List<Int> {
  Insect.all.map(insect => pot.traffic(insect, :summer, is_raining))
}

// The figures are for gnats, flies, moths, spiders and beetles.
test "a lure triples its own insect, and doubles the gnats" {
  expect all_traffic(Pot {}) == [14, 26, 10, 4, 4]
  expect all_traffic(Pot { lure: :honey }) == [28, 78, 10, 4, 4]
  expect all_traffic(Pot { lure: :apple }) == [28, 26, 10, 4, 12]
}

test "rain or an umbrella keeps off everything with wings, whatever the lure" {
  expect all_traffic(Pot { lure: :honey }, is_raining: true) == [0, 0, 0, 4, 4]
  expect all_traffic(Pot { lure: :honey, has_umbrella: true }) == [0, 0, 0, 4, 4]
}
