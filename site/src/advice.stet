// What the pilot has to say. Danger comes first, then a chance that's passing, then food that's
// running out, and then the next step.
import ./rules/game { Game }
import ./rules/lookout
import ./rules/outposts { Kind }
import ./rules/planet
import ./words

// `countdown` goes on from the headline.
pub data Advice { headline: Text, countdown: Text = "", detail: Text, is_urgent: Bool = false }

pub fn for_game(city: Game) -> Advice {
  if city.is_won() {
    return say("All stop", "It's been an honor. I've always wanted to see a dawn.")
  }

  if city.is_over() { return say("No answer", "The wheelhouse is empty.") }
  if danger(city) is some(urgent) { return Advice { ..urgent, is_urgent: true } }
  chance(city) else famine(city) else next_step(city)
}

fn say(headline: Str, detail: Str) -> Advice { Advice { headline, detail } }

fn danger(city: Game) -> Advice? {
  match city.helm.zone() {
    :night => return say("We're freezing!", way_out_of_night(city))
    :day => return say("We're burning!", "Halt, or keep pace, until twilight catches up.")
    :twilight => {}
  }

  if lookout.peril(city) is some(peril) {
    countdown = "{peril.seconds.with_noun("second", "seconds")} away."
    if peril.zone == :day {
      return say("Daylight ahead!", "{countdown} Keep pace before we burn.")
    }

    return say("Night is coming!", "{countdown} {way_out_of_night(city)}")
  }

  if city.town.food == 0 {
    return say("We're starving!", "Steer for a seed bed, and plant more.")
  }

  none
}

fn way_out_of_night(city: Game) -> Text {
  if city.helm.throttle == :halt { return "Get the engines going." }
  speed = city.deck.top_speed()
  if speed < planet.dusk_speed(city.helm.fastest_latitude()) { return words.remedy(speed) }
  if lookout.will_reach_twilight(city) { return "Hold on, we're gaining on dusk." }

  // Barely matching dusk's speed wins back too little ground, or none.
  "We need speed to spare. Build engines, or steer nearer the pole."
}

fn chance(city: Game) -> Advice? {
  if can_plant_on_deposit(city, :mine) {
    return say("A lode, right under us", "A mine here yields three times as much.")
  }

  if can_plant_on_deposit(city, :seed_bed) {
    return say("A spring, right under us", "A seed bed here yields three times as much.")
  }

  none
}

fn can_plant_on_deposit(city: Game, kind: Kind) -> Bool {
  city.is_worth_planting(kind) and city.planting_refusal(kind) is none
}

fn famine(city: Game) -> Advice? {
  seconds = try lookout.seconds_of_food(city)
  Advice {
    headline: "Food runs out",
    countdown: " in {seconds.with_noun("second", "seconds")}",
    detail: "Steer for a seed bed, and plant more.",
  }
}

fn next_step(city: Game) -> Advice {
  food_sown = city.planted().sum(it => if it.kind == :seed_bed { it.crop } else { 0 })
  if city.is_charging() {
    say("The beacon is charging", "Stay as long as we dare. It keeps its charge if we leave.")
  } else if city.deck.top_speed() < planet.dusk_speed(city.helm.latitude) {
    say("We're slower than dusk", words.remedy(city.deck.top_speed()))
  } else if city.deck.beacons > 0 {
    say("To the tropics", "Gain a lead at full ahead, then dive to within 20° of the equator.")
  } else if city.town.food + food_sown < 2 * city.town.appetite() {
    say("Food will run short", "Plant seed beds now. We won't see them for a whole circuit.")
  } else if city.planted().is_empty() {
    say("Sow for the next circuit", "Press the globe to steer for a gold lode or a blue spring.")
  } else {
    growth(city)
  }
}

fn growth(city: Game) -> Advice {
  if city.building_refusal(:home) == :deck_full {
    say("The deck is full", "Scrap something to make room for homes or the beacon.")
  } else if city.town.people >= game.beacon_crew {
    say("Ready for the beacon", "It weighs 400 tonnes, so build engines and lay in food first.")
  } else if city.building_warning(:home) is not none {
    say("No speed to spare", "An engine would carry more, or take us to richer ground.")
  } else if city.town.people == city.deck.beds() {
    say("Every bed is taken", "A home brings more people, and more people dig more ore.")
  } else if not city.town.can_grow(city.deck.beds()) {
    say("Too little food to grow", "Beds fill only while we have a unit of food for everyone.")
  } else {
    say("Steady as she goes", "The ground is richer toward the equator, and dusk is faster.")
  }
}
