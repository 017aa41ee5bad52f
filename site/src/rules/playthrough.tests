// Whole games, to check that the numbers make a game that can be won, and can be lost.
import ./deck { Building }
import ./game { Game }
import ./orders { Order, is_obeyed }
import ./outposts { Kind }
import ./planet { Latitude, circuit, ticks_per_circuit }

// This player works one belt of deposits at a time and ignores wrecks, so a person can do better.
fn play_plainly(edit city: Game) {
  for kind in [Kind.mine, Kind.seed_bed] {
    is_needed = (kind == :seed_bed) == (city.town.food < 2 * city.town.appetite())
    is_worthwhile = is_needed and city.crop_here(kind) > city.outpost_price()
    if city.is_on_deposit(kind) or is_worthwhile {
      city.plant(kind) catch _ {}
    }
  }

  city.build_despite_warning(next_building(city)) catch _ {}
  safe = planet.lowest_safe_latitude(city.deck.top_speed()) else 800
  if city.deck.beacons > 0 { return dive(edit city, safe) }
  belt = if safe > 340 { 530 } else { 340 }
  next = city.deposits
    .filter(it => (it.place.latitude - belt).abs() <= 90)
    .min_by(it => (it.place.longitude - city.helm.distance).floor_mod(circuit))
  city.steer(max(safe, next?.place.latitude else belt))
}

fn next_building(city: Game) -> Building {
  if city.deck.beacons > 0 or city.deck.plus(:workshop).top_speed() < 332 { return :engine }
  if city.deck.workshops < city.deck.homes / 2 and city.deck.workshops < 3 { return :workshop }
  if city.deck.homes < 8 { :home } else if city.deck.engines < 12 { :engine } else { :beacon }
}

// The beacon is too heavy for the tropics, so gain a lead outside them and then spend it inside.
fn dive(edit city: Game, safe: Latitude) {
  if city.deck.workshops > 0 and city.town.ore > 200 { city.scrap(:workshop) }
  city.set_throttle(if city.helm.lead() < 19_000 { :full_ahead } else { :keep_pace })
  if city.helm.lead() > 15_000 { city.steer(200) }
  if city.helm.lead() < -5000 { city.steer(min(safe + 150, 800)) }
}

fn played(seed: Int) -> Game {
  var city = Game(seed)
  while not city.is_over() and city.helm.tick < 30 * ticks_per_circuit {
    if city.helm.tick % 10 == 0 { play_plainly(edit city) }
    _ = city.advance()
  }

  city
}

test "a plain way of playing lights the beacon in five to twelve circuits" {
  city = played(each(1, 2, 3, 4))
  expect city.is_won()
  expect 5 <= city.helm.tick / ticks_per_circuit <= 12
}

test "a city that's left to itself starves in its fourth circuit" {
  var city = Game(1)
  while not city.is_over() { _ = city.advance() }
  expect city.town.people == 0 and city.helm.distance / circuit == 3
}

test "whatever the orders, each outpost is ahead of the city or was collected once" (
  orders: List<(Order, u8)>,
) {
  var city = Game(1), uncollected = 9
  for (order, ticks) in orders {
    if order is :plant(kind) and city.planting_refusal(kind) is none { uncollected += 1 }

    // A player may ask for things that are refused.
    _ = is_obeyed(edit city, order)
    for _ in 0..ticks { uncollected -= city.advance().size }
    expect city.trail.standing.size == uncollected
    expect city.trail.standing.all(it => 0 < it.due - city.helm.distance <= circuit)
  }
}
