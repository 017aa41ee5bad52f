const town = Town { people: 20, ore: 0, food: 100 }

test "a circuit's digging and eating add up exactly" {
  var changing = town
  for _ in 0..ticks_per_circuit {
    changing.dig(37)
    changing.eat()
  }

  expect changing == Town { people: 20, ore: 37, food: 60 }
}

test "a town grows every three seconds, if it has a bed and food put by" {
  expect town.people_after(75, 0, 30) == 21 and town.people_after(76, 0, 30) == 20
  expect town.people_after(75, 0, 20) == 20
  expect Town { ..town, food: 19 }.people_after(75, 0, 30) == 20
}

test "a town with no food dwindles" {
  expect Town { ..town, food: 0 }.people_after(75, 0, 30) == 19
}

test "day and night both kill, and faster further out" {
  side = each(-1, 1)
  expect town.people_after(25, side * 20_000, 20) == 20
  expect town.people_after(25, side * 20_001, 20) == 19
  expect town.people_after(25, side * 50_000, 20) == 16
  expect town.people_after(26, side * 50_000, 20) == 20
}
