// The people and their stores, and how each tick changes them.
import json { Json }
import ./planet { ticks_per_circuit, ticks_per_second }

// Each person eats this much food in a circuit.
pub const ration = 2
const ticks_between_births = 3 * ticks_per_second
const ticks_between_starvings = 3 * ticks_per_second

pub type Amount = Int where it >= 0

// Rates are per circuit, so `dust` and `hunger` carry the fractions from one tick to the next.
pub data Town is Json {
  people: Amount,
  ore: Amount,
  food: Amount,
  dust: Amount = 0,
  hunger: Amount = 0,
}

pub fn Town.appetite(self) -> Amount { @people * ration }

pub fn Town.dig(edit self, ore_per_circuit: Amount) {
  @dust += ore_per_circuit
  @ore += @dust / ticks_per_circuit
  @dust %= ticks_per_circuit
}

pub fn Town.eat(edit self) {
  @hunger += @appetite()
  @food = max(0, @food - @hunger / ticks_per_circuit)
  @hunger %= ticks_per_circuit
}

// All the ore that's been dug and not spent, counting its fractions, in 1,800ths.
pub spec fn fine_ore(town: Town) -> Int { 1800 * town.ore + town.dust }

// Everyone has eaten for a tick, as far as the food went, and `harvest` has come in since.
pub spec fn has_eaten(before: Town, after: Town, harvest: Int) -> Bool {
  owed = before.hunger + 2 * before.people
  after.food == max(0, before.food - owed / 1800) + harvest and after.hunger == owed % 1800
}

// The town has `price` less ore, and is otherwise as it was.
pub spec fn has_paid(before: Town, after: Town, price: Int) -> Bool {
  after.ore == before.ore - price and after == Town { ..before, ore: after.ore }
}

// The town grows only while it has a spare bed, and a unit of food put by for everyone.
pub fn Town.can_grow(self, beds: Int) -> Bool { @people < beds and @food >= @people }

// How many people there are after this tick, for a city that's `lead` ahead of dusk.
pub fn Town.people_after(self, tick: Int, lead: Int, beds: Int) -> Amount {
  claim result <= max(@people, beds)
  claim if planet.zone_at(lead) == :twilight and @food > 0 { result >= @people }

  if planet.zone_at(lead) != :twilight {
    if tick % ticks_per_second == 0 { return max(0, @people - @toll(lead)) }
  } else if @food == 0 {
    if tick % ticks_between_starvings == 0 { return max(0, @people - 1) }
  } else if @can_grow(beds) {
    if tick % ticks_between_births == 0 { return @people + 1 }
  }

  @people
}

// The lives that a second outside twilight costs: one, and more the deeper the city has strayed.
fn Town.toll(self, lead: Int) -> Int {
  degrees_outside = (lead.abs() - planet.twilight_reach) / planet.degree
  1 + @people * degrees_outside / 200
}
