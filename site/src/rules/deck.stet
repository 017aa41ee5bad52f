// What the city carries, and the weight and speed that follow from it. Weights are in tonnes.
import json { Json }

pub const plots = 24
pub const beds_per_home = 10
const hull_weight = 80

// One engine moves one tonne at this speed.
const engine_thrust = 36_000

// Each building costs `markup` more than the last of its kind did.
pub table Building | weight: Int | first_price: Int | markup: Int {
  engine           | 60          | 20               | 10
  home             | 30          | 20               | 5
  workshop         | 50          | 30               | 20
  beacon           | 400         | 600              | 0
}

pub Building is Json

pub type Count = Int where 0 <= it <= plots

pub data Deck is Json { engines: Count, homes: Count, workshops: Count, beacons: Count = 0 }

pub fn Deck.count(self, building: Building) -> Count {
  match building {
    :engine => @engines
    :home => @homes
    :workshop => @workshops
    :beacon => @beacons
  }
}

pub fn Deck.plots_used(self) -> Int { @engines + @homes + @workshops + @beacons }

pub fn Deck.beds(self) -> Int {
  claim result == 10 * @homes

  @homes * beds_per_home
}

pub fn Deck.weight(self) -> Int {
  claim result == 80 + 60 * @engines + 30 * @homes + 50 * @workshops + 400 * @beacons

  hull_weight
    + @engines * Building.engine.weight
    + @homes * Building.home.weight
    + @workshops * Building.workshop.weight
    + @beacons * Building.beacon.weight
}

pub fn Deck.top_speed(self) -> Int {
  // It's the engines' thrust over the total weight, rounded down.
  claim result * @weight() <= @engines * engine_thrust < (result + 1) * @weight()
  claim 0 <= result < 600

  @engines * engine_thrust / @weight()
}

pub fn Deck.price(self, building: Building) -> Int {
  claim result == listed_price(building, number_of(building, self))

  building.first_price + building.markup * @count(building)
}

// Scrapping gives back half of what the newest building of that kind cost.
pub fn Deck.refund(self, building: Building) -> Int { (@price(building) - building.markup) / 2 }

pub fn Deck.plus(self, building: Building) -> Deck {
  require @count(building) < plots
  claim has_gained(self, result, building, 1)
  claim result.weight() == @weight() + building.weight and result.weight() > @weight()
  claim if building == :engine { result.top_speed() >= @top_speed() }
  claim if building != :engine { result.top_speed() <= @top_speed() }

  // Nobody can make ore by building a thing and scrapping it.
  claim result.refund(building) < @price(building)

  @with_count(building, @count(building) + 1)
}

pub fn Deck.minus(self, building: Building) -> Deck {
  require @count(building) > 0
  claim has_gained(self, result, building, -1)
  claim result.weight() == @weight() - building.weight

  @with_count(building, @count(building) - 1)
}

fn Deck.with_count(self, building: Building, count: Count) -> Deck {
  match building {
    :engine => Deck { ..self, engines: count }
    :home => Deck { ..self, homes: count }
    :workshop => Deck { ..self, workshops: count }
    :beacon => Deck { ..self, beacons: count }
  }
}

pub spec fn number_of(building: Building, deck: Deck) -> Int {
  match building {
    :engine => deck.engines
    :home => deck.homes
    :workshop => deck.workshops
    :beacon => deck.beacons
  }
}

// The deck has `more` of this building, and as many of each other kind as it had.
pub spec fn has_gained(before: Deck, after: Deck, building: Building, more: Int) -> Bool {
  every kind: Building {
    number_of(kind, after) == number_of(kind, before) + (if kind == building { more } else { 0 })
  }
}

// What a building costs a city that already has `owned` of them.
pub spec fn listed_price(building: Building, owned: Int) -> Int {
  match building {
    :engine => 20 + 10 * owned
    :home => 20 + 5 * owned
    :workshop => 30 + 20 * owned
    :beacon => 600
  }
}
