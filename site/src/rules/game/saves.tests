import ../../helpers { with_each_number_as }

test "whichever number in a save is made huge, a game that loads can be played" {
  var city = Game(1)
  city.plant(:mine)
  _ = run(edit city, 299)
  saved = json.encode(city)
  expect load(saved) == city

  huge = each(Int.max_value(), Int.min_value(), Int.max_value() / 200, 1_000_000_000_000_000)
  for damaged in with_each_number_as(saved, huge) {
    var loaded = load(damaged) else continue
    loaded.plant(:seed_bed) catch _ {}
    expect run(edit loaded, 2).size <= 1
  }
}
