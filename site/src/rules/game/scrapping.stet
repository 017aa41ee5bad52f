// Scrapping a building.
part of game

pub fn Game.scrapping_refusal(self, building: Building) -> DeckRefusal? {
  if @is_over() { return :game_over }
  if @deck.count(building) == 0 { return :none_built }
  if building == :engine and @deck.engines == 1 { return :last_engine }
  if @town.people > @deck.minus(building).beds() { return :lived_in }
  none
}

// Scrapping anything but an engine only makes the city faster.
pub fn Game.scrapping_warning(self, building: Building) -> Warning? {
  claim (result is not none)
    == (building == :engine
      and may_scrap(self, building)
      and not is_harmless(self, @deck.minus(building)))
  claim if result is some(it) { is_whole_truth(it, self, @deck.minus(building)) }

  // Without a warning, scrapping never slows the city to less than dusk's speed.
  claim if may_scrap(self, building) and result is none {
    speed = @deck.minus(building).top_speed()
    speed >= @deck.top_speed() or speed >= planet.dusk_speed(@helm.latitude)
  }

  if building != :engine or @scrapping_refusal(building) is not none { return none }
  @warning_about(@deck.minus(building))
}

pub fn Game.scrap(edit self, building: Building) {
  claim succeeds == may_scrap(old self, building)
  claim if fails { identical(self, old self) } else { has_scrapped(old self, self, building) }

  if @scrapping_refusal(building) is some(refusal) { fail refusal }
  @town.ore += @deck.refund(building)
  @deck = @deck.minus(building)
  if building == :beacon { @charge = 0 }
  pilot.choose_course(edit @helm, @trail, @deck.top_speed(), @is_following)
}

spec fn may_scrap(game: Game, building: Building) -> Bool {
  is_spare = match building {
    :engine => game.deck.engines > 1
    :home => game.town.people <= 10 * (game.deck.homes - 1)
    else => number_of(building, game.deck) > 0
  }

  is_spare and not game.is_over()
}

// There's one fewer of the building, and half of its price has come back.
spec fn has_scrapped(before: Game, after: Game, building: Building) -> Bool {
  refund = listed_price(building, number_of(building, after.deck)) / 2
  has_gained(before.deck, after.deck, building, -1)
    and has_paid(before.town, after.town, -refund)
    and has_chosen(before, after)
    and after.charge == (if building == :beacon { 0 } else { before.charge })
}
