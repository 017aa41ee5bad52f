test "every building has a place in four tiers, however many there are" {
  engines = each(1..=21)
  rows = tiers(Deck { engines, homes: 2, workshops: 1 })
  expect rows.size <= 4
  expect rows.sum(row => row.count(it => it == :engine)) == engines
  expect rows.sum(row => row.size) == engines + 3
}
