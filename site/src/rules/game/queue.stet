// The building that's waiting to be bought.
part of game

// Cancels the building if it's queued, and queues it if ore is all that it lacks. Returns whether
// it did either.
pub fn Game.queue_or_cancel(edit self, building: Building) -> Bool {
  claim identical(self, Game { ..old self, queued: @queued })
  claim if old @queued == building {
    result and @queued is none
  } else if is_eligible(old self, building) and not can_afford(old self, building) {
    result and @queued == building
  } else {
    not result and @queued == old @queued
  }

  if @queued == building {
    @queued = none
  } else if @building_refusal(building) == :too_poor {
    @queued = building
  } else {
    return false
  }

  true
}

// Whether the night would hold up this building, if it were queued.
pub fn Game.waits_for_twilight(self, building: Building) -> Bool {
  building != :engine and @helm.zone() == :night
}

// Returns whether it bought the queued building. This is no part of `advance`, or the forecasts
// would foresee it.
pub fn Game.build_queued(edit self) -> Bool {
  // Outside the night, it goes ahead just when an ordinary purchase would. So does an engine
  // anywhere. It never overrules the pilot.
  claim result
    == (old @queued is some(building)
      and may_build(old self, building)
      and (building == :engine
        or (not is_in_night(old @helm) and is_harmless(old self, (old @deck).plus(building)))))

  // What's bought is what was queued, at its full price, and it can't be bought again.
  claim if result {
    old @queued is some(building) and has_bought(old self, self, building) and @queued is none
  } else {
    identical(self, old self)
  }

  // Nobody who looks away comes back to a city that the queue has made slower than dusk.
  claim if @deck.top_speed() < old @deck.top_speed() {
    @deck.top_speed() >= planet.dusk_speed(@helm.latitude)
      and warning.keeps_up_all_the_way(@deck, @helm)
  }

  // A city that's in the night needs all the speed that it has, so it's bought nothing but an
  // engine.
  claim if is_in_night(old @helm) {
    @deck == Deck { ..old @deck, engines: @deck.engines }
      and @deck.top_speed() >= old @deck.top_speed()
  }

  building = @queued else return false
  if @waits_for_twilight(building) { return false }
  @build(building) catch _ { return false }
  true
}
