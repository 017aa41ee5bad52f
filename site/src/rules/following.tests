// Generated journeys, checked against a slow pilot that's written from the rules' own words, and
// against what the city goes on to do.
import random
import ../helpers { Setup, game_of, trail_of }
import ./deck { Building, Deck }
import ./game { Game }
import ./helm { Helm }
import ./lookout { Prospect }
import ./orders { Order, is_obeyed }
import ./outposts { Kind, Outpost }
import ./planet { dusk_speed }
import ./town { Amount, Town }

// Outposts lie in a few bands and on a coarse grid, so that there are ties and near misses.
fn scattered(seed: Int, ore: Amount = 5000, people: Amount = 70) -> Game {
  var rng = random.new(seed)
  latitude = rng.between(-800, 800)
  outposts = List.filled_by(rng.between(0, 14), index => {
    north = if rng.below(4) == 0 {
      rng.between(-800, 800)
    } else {
      latitude + 25 * rng.between(-8, 8)
    }

    Outpost {
      kind: Kind.all[rng.below(3)],
      latitude: north.clamp(-800, 800),
      due: 360_000 + (if rng.below(2) == 0 { 5000 } else { 30_000 }) * rng.between(1, 12),
      planted_at: index,
      crop: 30,
    }
  })

  game_of(Setup {
    helm: Helm { tick: 1800 + rng.between(-90, 90), distance: 360_000, latitude, course: latitude },
    deck: Deck { engines: rng.between(1, 9), homes: 8, workshops: rng.below(2) },
    town: Town { people, ore, food: rng.between(1, 300) },
    trail: trail_of(outposts),
  })
}

fn model_aim(city: Game, wanted: Int) -> Int {
  var line = 0
  while line < 800 and dusk_speed(line) > city.deck.top_speed() { line += 10 }
  everywhere = List.filled_by(1601, index => index - 800)
  allowed = everywhere.filter(it => {
    line == 0 or (if city.helm.latitude >= 0 { it >= line } else { it <= -line })
  })

  allowed.min_by(it => (it - wanted).abs()) else panic("80° is always allowed")
}

fn model_collects(city: Game, stop: Outpost) -> Bool {
  var future = Helm { ..city.helm, course: model_aim(city, stop.latitude) }
  if future.throttle == :halt { future.throttle = :keep_pace }
  while future.distance < stop.due { future.advance(city.deck.top_speed()) }
  (future.latitude - stop.latitude).abs() <= 50
}

fn model_course(city: Game) -> Int {
  within_reach = city.trail.standing.filter(it => it.is_stop() and model_collects(city, it))
  next = within_reach.min_by(it => (it.due, -it.latitude))
  model_aim(city, next?.latitude else city.helm.latitude)
}

// Steering by hand would take the helm from the pilot.
type HandsOffOrder = Order where it is not :steer(_)
type Orders = List<(HandsOffOrder, u8)> where it.size <= 8

test "the pilot chooses as the slow one does, at just the same times" (seed: u16, orders: Orders) {
  set_time_limit(120s)
  var city = scattered(seed)
  city.set_following(true)
  var course = model_course(city)
  for (order, ticks) in orders {
    if is_obeyed(edit city, order) { course = model_course(city) }
    for _ in 0..ticks {
      expect city.helm.course == course
      next_due = city.trail.standing.map(it => it.due).min() else Int.max_value()
      _ = city.advance()
      if city.helm.distance >= next_due { course = model_course(city) }
    }
  }

  expect city.helm.course == course and city.is_following
}

fn after_orders(seed: Int, is_following: Bool, orders: Orders) -> Game {
  var city = scattered(seed)
  city.set_following(is_following)
  for (order, ticks) in orders {
    _ = is_obeyed(edit city, order)
    for _ in 0..ticks / 8 { _ = city.advance() }
  }

  city
}

test "just the rows that are on course are collected, and the others give the true reason" (
  seed: u16,
  is_following: Bool,
  orders: Orders,
) {
  set_time_limit(120s)
  city = after_orders(seed, is_following, orders)
  var future = copy city, collected = List<Outpost>()
  if future.helm.throttle == :halt { future.set_throttle(:keep_pace) }
  while not future.is_over() and future.helm.distance < city.helm.distance + 360_000 {
    collected.append(future.advance())
  }

  for row in lookout.forecast(city).sightings {
    if row.outpost.due > future.helm.distance { continue }
    gap = (model_aim(city, row.outpost.latitude) - row.outpost.latitude).abs()
    expected: Prospect = if collected.has(row.outpost) {
      :on_course
    } else if not is_following or not row.outpost.is_stop() {
      :off_course
    } else if gap > 50 {
      :too_slow
    } else {
      :too_sharp
    }

    expect row.prospect == expected
  }
}

test "the dots and the map's track are where the city goes" (
  seed: u16,
  is_following: Bool,
  orders: Orders,
) {
  set_time_limit(120s)
  var city = after_orders(seed, is_following, orders)
  (dots, track) = (lookout.path_ahead(city), lookout.forecast(city).track)
  expect track[track.size - 1].distance >= city.helm.distance + 360_000
  var path = List<Helm>()
  start = city.helm
  while not city.is_over() and path.size < 1800 {
    _ = city.advance()
    path.push(city.helm)
  }

  expect (dots + track).all(mark => {
    is_as_if = start.throttle != mark.throttle
    is_as_if or (path.get(mark.tick - start.tick - 1) else mark) == mark
  })
}

fn too_slow_rows(city: Game) -> List<Outpost> {
  lookout.forecast(city).sightings.filter(it => it.prospect == :too_slow).map(it => it.outpost)
}

test "a warning counts the rows that then turn to too slow there" (seed: u16, orders: Orders) {
  set_time_limit(120s)
  city = after_orders(seed, true, orders)
  earlier = too_slow_rows(city)
  for (order, danger) in [
    (Order.build(:home), city.building_warning(:home)),
    (Order.build(:workshop), city.building_warning(:workshop)),
    (Order.scrap(:engine), city.scrapping_warning(:engine)),
  ] {
    var changed = copy city
    if not is_obeyed(edit changed, order) { continue }
    expect too_slow_rows(changed).count(it => not earlier.has(it)) == (danger?.stops_lost else 0)
  }
}

test "a queued building changes no forecast until it's bought, just as it would be by hand" (
  seed: u16,
  is_following: Bool,
  building: Building,
  orders: Orders,
) {
  set_time_limit(120s)
  var by_hand = scattered(seed, ore: 18, people: 80)
  by_hand.set_following(is_following)
  var queuing = copy by_hand
  var is_wanted = queuing.queue_or_cancel(building)
  expect is_wanted
  for (order, ticks) in orders {
    is_done = is_obeyed(edit by_hand, order)
    expect is_obeyed(edit queuing, order) == is_done
    if is_done and order == :build(building) { is_wanted = false }
    expect lookout.seconds_of_food(queuing) == lookout.seconds_of_food(by_hand)
    for _ in 0..ticks {
      expect queuing.advance() == by_hand.advance()
      may_buy = building == :engine or by_hand.helm.lead() >= -20_000
      if is_wanted and may_buy and is_bought(edit by_hand, building) { is_wanted = false }
      _ = queuing.build_queued()
      expect (queuing.helm, queuing.deck, queuing.town)
        == (by_hand.helm, by_hand.deck, by_hand.town)
      expect (queuing.queued == building) == is_wanted
    }
  }
}

// This player holds off whenever the pilot warns.
fn is_bought(edit city: Game, building: Building) -> Bool {
  city.build(building) catch _ { return false }
  true
}
