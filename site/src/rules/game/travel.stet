// One tick of play, in which the city moves, digs, eats, collects and charges the beacon.
part of game

// Halting multiplies the ore that's dug by this.
const halt_bonus = 3

// Plays one tick, and returns the outposts that were collected in it.
pub fn Game.advance(edit self) -> List<Outpost> {
  claim @deck == old @deck
  claim if old @is_over() {
    result.is_empty() and identical(self, old self)
  } else {
    result
        == (old @trail.standing).filter(it => is_within_reach(it, @helm.distance, @helm.latitude))
      and are_left_behind(@trail.standing, old @trail.standing, @helm.distance, @helm.latitude)
  }

  // The city moves as it's told to, at the speed that its own engines and weight allow.
  claim if not old @is_over() {
    @helm.tick == old @helm.tick + 1
      and helm.obeys_throttle(old @helm, @helm, @deck.top_speed())
      and helm.follows_course(old @helm, @helm)
  }

  // The pilot chooses again just when the city draws level with an outpost or a wreck.
  claim if (old @trail.standing).any(it => it.due <= @helm.distance) {
    has_chosen(old self, self)
  } else {
    @helm.course == old @helm.course
  }

  // He never takes the city onto ground where it's slower than dusk, except on its way out of it.
  claim if @is_following and @deck.top_speed() < planet.dusk_speed(@helm.latitude) {
    @deck.top_speed() < planet.dusk_speed(old @helm.latitude)
      and (@helm.latitude == old @helm.latitude or @helm.latitude.abs() > old @helm.latitude.abs())
  }

  // Whatever it's told, it doesn't outrun its engines, and so loses ground if dusk is faster.
  claim @helm.distance - old @helm.distance <= helm.flat_out(@deck.top_speed(), old @helm.latitude)
  claim if not old @is_over() and @deck.top_speed() < planet.dusk_speed(old @helm.latitude) {
    @helm.distance - old @helm.distance < planet.dusk_step
  }

  // A city that can keep pace, and is told to, stays in twilight, where nobody who's fed dies.
  claim if @helm.throttle == :keep_pace
      and @deck.top_speed() >= planet.dusk_speed(old @helm.latitude) {
    not is_in_twilight(old @helm) or is_in_twilight(@helm)
  }

  claim if is_in_twilight(@helm) and @town.food > 0 { @town.people >= old @town.people }

  // In twilight, people come and go one at a time, every three seconds. Hunger takes one, and one
  // is born if there's a spare bed and a unit of food for everyone.
  claim if not old @is_over() and is_in_twilight(@helm) {
    has_room = old @town.people < 10 * @deck.homes and old @town.people <= @town.food
    change = if @town.food == 0 { -1 } else if has_room { 1 } else { 0 }
    @town.people == old @town.people + (if @helm.tick % 75 == 0 { change } else { 0 })
  }

  // The pilot's silence stays good until the deck is changed, or the player steers.
  claim if warning.keeps_up_all_the_way(@deck, old @helm) {
    warning.keeps_up_all_the_way(@deck, @helm)
      and @deck.top_speed() >= planet.dusk_speed(@helm.latitude)
  }

  // Day burns and night freezes, so each second outside twilight costs a life, and none is born.
  claim if not old @is_over() and not is_in_twilight(@helm) {
    if @helm.tick % 25 == 0 {
      @town.people < old @town.people
    } else {
      @town.people == old @town.people
    }
  }

  // A brush with either can't wipe a city out. Each degree outside adds at most one death in 200.
  claim {
    degrees_outside = max(0, helm.lead_of(@helm).abs() - 20_000) / 1000
    200 * (old @town.people - @town.people - 1) <= old @town.people * degrees_outside
  }

  claim @charge == old @charge + (if not old @is_over() and earns_charge(self) { 1 } else { 0 })

  // Apart from a tick's digging and eating, the stores gain exactly what those outposts held.
  claim if not old @is_over() {
    dug = dug_per_circuit(old @town.people, @deck, @helm)
    fine_ore(@town) == fine_ore(old @town) + dug + 1800 * ore_in(result, @helm.tick)
      and @town.dust < 1800
  }

  claim if not old @is_over() { has_eaten(old @town, @town, food_in(result, @helm.tick)) }

  // Food comes from nowhere but the seed beds that were just collected.
  claim @town.food <= old @town.food + food_in(result, @helm.tick)

  if @is_over() { return [] }
  collected = pilot.roll(edit @helm, edit @trail, @deck.top_speed(), @is_following)
  proof if @is_following {
    pilot.only_climbs_out(old @helm, @deck.top_speed(), @helm.latitude)
  }

  @town.dig(@digging())
  @town.eat()
  @unload(collected)
  @town.people = @town.people_after(@helm.tick, @helm.lead(), @deck.beds())
  if @is_charging() { @charge += 1 }
  collected
}

fn Game.unload(edit self, collected: [Outpost]) {
  claim @town.food == old @town.food + food_in(collected, @helm.tick)
  claim @town.ore == old @town.ore + ore_in(collected, @helm.tick)

  for outpost in collected {
    goods = outpost.stored(@helm.tick)
    if outpost.kind == :seed_bed { @town.food += goods } else { @town.ore += goods }
  }
}

spec fn food_in(collected: [Outpost], tick: Int) -> Int {
  collected.sum(it => if it.kind == :seed_bed { goods_in(it, tick) } else { 0 })
}

spec fn ore_in(collected: [Outpost], tick: Int) -> Int {
  collected.sum(it => if it.kind == :seed_bed { 0 } else { goods_in(it, tick) })
}

// The ore that the people dig in a circuit. Each workshop adds as much again as they dig by hand.
pub fn Game.digging(self) -> Amount {
  claim result == dug_per_circuit(@town.people, @deck, @helm)

  effort = if @helm.throttle == :halt { halt_bonus } else { 1 }
  effort * 3 * @town.people * (1 + @deck.workshops) * planet.richness(@helm.latitude) / 100
}

// On the richest ground a person digs 3 ore by hand, or 9 during a halt.
spec fn dug_per_circuit(people: Int, deck: Deck, helm: Helm) -> Int {
  by_hand = if helm.throttle == :halt { 9 * people } else { 3 * people }
  by_hand * (1 + deck.workshops) * planet.richness(helm.latitude) / 100
}

pub fn Game.is_charging(self) -> Bool {
  is_in_place = @helm.latitude.abs() <= tropics and @helm.zone() == :twilight
  is_in_place and @deck.beacons > 0 and @town.people > 0
}

// Living people are carrying the beacon through twilight, within 20 degrees of the equator.
spec fn earns_charge(game: Game) -> Bool {
  is_carried = game.deck.beacons == 1 and game.town.people > 0
  is_carried and -200 <= game.helm.latitude <= 200 and is_in_twilight(game.helm)
}
