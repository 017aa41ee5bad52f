// Buying a building.
part of game

pub type DeckRefusal =
  | game_over
  | too_poor
  | deck_full
  | already_built
  | too_few_people
  | none_built
  | last_engine
  | lived_in

pub fn Game.building_refusal(self, building: Building) -> DeckRefusal? {
  if @is_over() { return :game_over }
  if building == :beacon and @deck.beacons > 0 { return :already_built }
  if building == :beacon and @town.people < beacon_crew { return :too_few_people }
  if @deck.plots_used() >= deck.plots { return :deck_full }
  if @town.ore < @deck.price(building) { return :too_poor }
  none
}

// An engine never slows the city, so it needs no warning even if one more isn't enough.
pub fn Game.building_warning(self, building: Building) -> Warning? {
  claim if result is some(it) { is_whole_truth(it, self, @deck.plus(building)) }

  if building == :engine or @deck.count(building) == deck.plots { return none }
  @warning_about(@deck.plus(building))
}

// Fails with the pilot's Warning, if there is one.
pub fn Game.build(edit self, building: Building) {
  claim if fails { identical(self, old self) } else { has_bought(old self, self, building) }

  // The pilot holds up just what would leave the city too slow for dusk or for a stop, and never an
  // engine.
  claim if may_build(old self, building) {
    succeeds == (building == :engine or is_harmless(old self, (old @deck).plus(building)))
  } else {
    fails
  }

  // What's held up comes with a warning, and the warning is true.
  claim (fails Warning { .. }) == (fails and may_build(old self, building))
  claim if fails Warning(danger) { is_whole_truth(danger, self, @deck.plus(building)) }

  // A purchase that slows the city only goes through if it can still keep up with dusk.
  claim if @deck.top_speed() < old @deck.top_speed() {
    @deck.top_speed() >= planet.dusk_speed(@helm.latitude)
      and warning.keeps_up_all_the_way(@deck, @helm)
  }

  if @building_refusal(building) is some(refusal) { fail refusal }
  if @building_warning(building) is some(danger) { fail danger }
  @complete_purchase(building)
}

pub fn Game.build_despite_warning(edit self, building: Building) {
  // Overruling the pilot gets round the warning, and nothing else.
  claim succeeds == may_build(old self, building)
  claim if fails { identical(self, old self) } else { has_bought(old self, self, building) }

  @complete_purchase(building)
}

// Every purchase ends here, once the pilot has been heard or overruled.
fn Game.complete_purchase(edit self, building: Building) {
  claim if succeeds { @town.ore == old @town.ore - old @deck.price(building) }

  if @building_refusal(building) is some(refusal) { fail refusal }
  @town.ore -= @deck.price(building)
  @deck = @deck.plus(building)
  if @queued == building { @queued = none }
  pilot.choose_course(edit @helm, @trail, @deck.top_speed(), @is_following)
}

spec fn may_build(game: Game, building: Building) -> Bool {
  is_eligible(game, building) and can_afford(game, building)
}

// The building has all that it needs, apart from ore.
spec fn is_eligible(game: Game, building: Building) -> Bool {
  Deck { engines, homes, workshops, beacons } = game.deck
  not game.is_over()
    and engines + homes + workshops + beacons < 24
    and (building != :beacon or (beacons == 0 and game.town.people >= 80))
}

spec fn can_afford(game: Game, building: Building) -> Bool {
  game.town.ore >= listed_price(building, number_of(building, game.deck))
}

// There's one more of the building, and it has been paid for in full.
spec fn has_bought(before: Game, after: Game, building: Building) -> Bool {
  has_gained(before.deck, after.deck, building, 1)
    and has_paid(before.town, after.town, listed_price(building, number_of(building, before.deck)))
    and after.charge == before.charge
    and has_chosen(before, after)
}
