const small = Deck { engines: 2, homes: 2, workshops: 1 }

test "speed is thrust over weight" {
  expect small.weight() == 310 and small.top_speed() == 232
  expect small.plus(:engine).top_speed() == 291
  expect small.plus(:home).top_speed() == 211
  expect small.plus(:beacon).top_speed() == 101
  expect small.minus(:workshop).top_speed() == 276
}

test "prices rise with each building, and scrap gives half of the last one back" {
  expect small.price(:engine) == 40 and small.plus(:engine).price(:engine) == 50
  expect small.plus(:engine).refund(:engine) == 20
  expect small.plus(:beacon).refund(:beacon) == 300
}
