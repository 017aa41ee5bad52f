// One game, and every way in which it can change. Other files can read its parts but not write
// them.
import json { Json }
import ./deck { Building, Deck, has_gained, listed_price, number_of }
import ./ground { Deposit, Place }
import ./helm { Helm, Throttle, is_in_night, is_in_twilight, is_unmoved }
import ./outposts { Kind, Outpost, Trail, are_left_behind, goods_in, is_within_reach }
import ./pilot
import ./planet { Latitude, circuit }
import ./town { Amount, Town, fine_ore, has_eaten, has_paid }
import ./warning { Warning }

// Halting multiplies the ore that's dug by this.
const halt_bonus = 3

// The right kind of deposit multiplies an outpost's crop by this.
const deposit_bonus = 3

// This is about a deposit's width, so a second outpost fits on one only at its very edge.
const outpost_spacing = 2 * ground.deposit_radius

// It takes this many people to raise the beacon. It charges only in the twilight of the tropics,
// and the game is won once it has spent a whole circuit there.
pub const beacon_crew = 80
pub const tropics = 200
pub const full_charge = planet.ticks_per_circuit

pub type PlantingRefusal = game_over | too_poor | crowded | not_for_sale

pub type DeckRefusal =
  | game_over
  | too_poor
  | deck_full
  | already_built
  | too_few_people
  | none_built
  | last_engine
  | lived_in

pub type Game {
  pub readonly helm: Helm,
  pub readonly deck: Deck,
  pub readonly town: Town,
  pub readonly trail: Trail,
  pub readonly deposits: List<Deposit>,
  pub readonly charge: Int = 0,
  pub readonly is_following: Bool = false,
  pub readonly queued: Building? = none,
}
  claim 0 <= @charge <= full_charge
  claim @deck.engines >= 1 and @deck.beacons <= 1 and @deck.plots_used() <= deck.plots
  claim @town.people <= @deck.beds()
  // No outpost is behind the city, or more than a circuit ahead of it. So one is collected only in
  // the very tick in which the city crosses its longitude.
  claim every outpost in @trail.standing { 0 < outpost.due - @helm.distance <= 360_000 }
  // While the pilot steers, the course is never across the equator's red lines, or between them.
  claim not @is_following or pilot.is_allowed(@helm.course, @helm.latitude, @deck.top_speed())
  // These say what each method may change, and cover any that's added later.
  claim every pub method {
    @helm.distance >= old @helm.distance and @deposits == old @deposits
  }
  claim every pub method except [advance] { is_unmoved(old @helm, @helm) }
  claim every pub method except [advance] { @town == Town { ..old @town, ore: @town.ore } }
  claim every pub method except [advance, scrap] { @charge == old @charge }
  claim every pub method except [advance, plant, plant_if_worthwhile, set_stop] {
    @trail.standing == old @trail.standing
  }
  claim every pub method except [advance, scrap] { @town.ore <= old @town.ore }
  claim every pub method except [build, build_despite_warning, build_queued, scrap] {
    @deck == old @deck
  }
  // Only the player queues a building, and it stays queued just until it's bought, in whatever way.
  claim every pub method except [queue_or_cancel] {
    is_bought = old @queued is some(it) and number_of(it, @deck) > number_of(it, old @deck)
    if is_bought { @queued is none } else { @queued == old @queued }
  }
  claim every pub method except [steer, set_following] { @is_following == old @is_following }
  claim every pub method except [set_throttle] { @helm.throttle == old @helm.throttle }
  claim every pub method except [steer] { @is_following or @helm.course == old @helm.course }

pub Game is Json

pub fn Game.new(seed: Int) -> Game {
  var trail = Trail()
  for wreck in ground.scatter_wrecks(seed) { trail.add(wreck) }

  Game {
    helm: Helm { latitude: 600, course: 600 },
    deck: Deck { engines: 2, homes: 2, workshops: 1 },
    town: Town { people: 20, ore: 120, food: 90 },
    trail,
    deposits: ground.scatter_deposits(seed),
  }
}

// Play would take two thousand years to reach this, and far longer to overflow from it.
const largest_saved_number = 1_000_000_000_000_000

// Loading checks the claims above, but they allow numbers so large that the next tick overflows.
pub fn resumable(saved: Game?) -> Game? {
  game = try saved
  var numbers: List<Int> = [game.helm.tick, game.helm.distance, game.trail.sown]
  numbers += [game.town.ore, game.town.food, game.town.dust, game.town.hunger]
  numbers += game.deposits.map(it => it.place.longitude)
  if numbers.all(it => -largest_saved_number <= it <= largest_saved_number) { game } else { none }
}

pub fn Game.is_won(self) -> Bool { @charge == full_charge }

pub fn Game.is_over(self) -> Bool {
  // Most claims let off a game that's over, so this mustn't grow to cover one that isn't.
  claim result == (@charge == 1800 or @town.people == 0)

  @is_won() or @town.people == 0
}

pub fn Game.is_charging(self) -> Bool {
  is_in_place = @helm.latitude.abs() <= tropics and @helm.zone() == :twilight
  is_in_place and @deck.beacons > 0 and @town.people > 0
}

// Living people are carrying the beacon through twilight, within 20 degrees of the equator.
spec fn earns_charge(game: Game) -> Bool {
  is_carried = game.deck.beacons == 1 and game.town.people > 0
  is_carried and -200 <= game.helm.latitude <= 200 and is_in_twilight(game.helm)
}

pub fn Game.place(self) -> Place {
  Place { longitude: @helm.distance, latitude: @helm.latitude }
}

// The ore that the people dig in a circuit. Each workshop adds as much again as they dig by hand.
pub fn Game.digging(self) -> Amount {
  claim result == dug_per_circuit(@town.people, @deck, @helm)

  effort = if @helm.throttle == :halt { halt_bonus } else { 1 }
  effort * 3 * @town.people * (1 + @deck.workshops) * planet.richness(@helm.latitude) / 100
}

// On the richest ground a person digs 3 ore by hand, or 9 during a halt.
spec fn dug_per_circuit(people: Int, deck: Deck, helm: Helm) -> Int {
  by_hand = if helm.throttle == :halt { 9 * people } else { 3 * people }
  by_hand * (1 + deck.workshops) * planet.richness(helm.latitude) / 100
}

// Steering by hand takes the helm back from the pilot.
pub fn Game.steer(edit self, course: Latitude) {
  claim identical(self, Game {
    ..old self,
    helm: Helm { ..old @helm, course },
    is_following: false,
  })

  @is_following = false
  @helm.course = course
}

pub fn Game.set_following(edit self, is_on: Bool) {
  claim identical(self, Game { ..old self, helm: @helm, is_following: is_on })
  claim has_chosen(old self, self)

  @is_following = is_on
  pilot.choose_course(edit @helm, @trail, @deck.top_speed(), @is_following)
}

// The course is the pilot's choice for the city as it now is, or if he isn't steering, as it was.
spec fn has_chosen(before: Game, after: Game) -> Bool {
  if after.is_following {
    after.helm.course == pilot.course(after.helm, after.deck.top_speed(), after.trail.standing)
  } else {
    after.helm.course == before.helm.course
  }
}

pub fn Game.set_throttle(edit self, throttle: Throttle) {
  claim identical(self, Game { ..old self, helm: @helm })
  claim @helm.throttle == throttle and has_chosen(old self, self)

  @helm.throttle = throttle
  pilot.choose_course(edit @helm, @trail, @deck.top_speed(), @is_following)
}

pub fn Game.set_stop(edit self, outpost: Outpost, is_stop: Bool) {
  claim outposts.has_marked(old @trail.standing, @trail.standing, outpost, is_stop)
  claim has_chosen(old self, self) and @town == old @town

  @trail.set_stop(outpost, is_stop)
  pilot.choose_course(edit @helm, @trail, @deck.top_speed(), @is_following)
}

// Plays one tick, and returns the outposts that were collected in it.
pub fn Game.advance(edit self) -> List<Outpost> {
  claim @deck == old @deck
  claim if old @is_over() {
    result.is_empty() and identical(self, old self)
  } else {
    result
        == (old @trail.standing).filter(it => is_within_reach(it, @helm.distance, @helm.latitude))
      and are_left_behind(@trail.standing, old @trail.standing, @helm.distance, @helm.latitude)
  }

  // The city moves as it's told to, at the speed that its own engines and weight allow.
  claim if not old @is_over() {
    @helm.tick == old @helm.tick + 1
      and helm.obeys_throttle(old @helm, @helm, @deck.top_speed())
      and helm.follows_course(old @helm, @helm)
  }

  // The pilot chooses again just when the city draws level with an outpost or a wreck.
  claim if (old @trail.standing).any(it => it.due <= @helm.distance) {
    has_chosen(old self, self)
  } else {
    @helm.course == old @helm.course
  }

  // He never takes the city onto ground where it's slower than dusk, except on its way out of it.
  claim if @is_following and @deck.top_speed() < planet.dusk_speed(@helm.latitude) {
    @deck.top_speed() < planet.dusk_speed(old @helm.latitude)
      and (@helm.latitude == old @helm.latitude or @helm.latitude.abs() > old @helm.latitude.abs())
  }

  // Whatever it's told, it doesn't outrun its engines, and so loses ground if dusk is faster.
  claim @helm.distance - old @helm.distance <= helm.flat_out(@deck.top_speed(), old @helm.latitude)
  claim if not old @is_over() and @deck.top_speed() < planet.dusk_speed(old @helm.latitude) {
    @helm.distance - old @helm.distance < planet.dusk_step
  }

  // A city that can keep pace, and is told to, stays in twilight, where nobody who's fed dies.
  claim if @helm.throttle == :keep_pace
      and @deck.top_speed() >= planet.dusk_speed(old @helm.latitude) {
    not is_in_twilight(old @helm) or is_in_twilight(@helm)
  }

  claim if is_in_twilight(@helm) and @town.food > 0 { @town.people >= old @town.people }

  // In twilight, people come and go one at a time, every three seconds. Hunger takes one, and one
  // is born if there's a spare bed and a unit of food for everyone.
  claim if not old @is_over() and is_in_twilight(@helm) {
    has_room = old @town.people < 10 * @deck.homes and old @town.people <= @town.food
    change = if @town.food == 0 { -1 } else if has_room { 1 } else { 0 }
    @town.people == old @town.people + (if @helm.tick % 75 == 0 { change } else { 0 })
  }

  // The pilot's silence stays good until the deck is changed, or the player steers.
  claim if warning.keeps_up_all_the_way(@deck, old @helm) {
    warning.keeps_up_all_the_way(@deck, @helm)
      and @deck.top_speed() >= planet.dusk_speed(@helm.latitude)
  }

  // Day burns and night freezes, so each second outside twilight costs a life, and none is born.
  claim if not old @is_over() and not is_in_twilight(@helm) {
    if @helm.tick % 25 == 0 {
      @town.people < old @town.people
    } else {
      @town.people == old @town.people
    }
  }

  // A brush with either can't wipe a city out. Each degree outside adds at most one death in 200.
  claim {
    degrees_outside = max(0, helm.lead_of(@helm).abs() - 20_000) / 1000
    200 * (old @town.people - @town.people - 1) <= old @town.people * degrees_outside
  }

  claim @charge == old @charge + (if not old @is_over() and earns_charge(self) { 1 } else { 0 })

  // Apart from a tick's digging and eating, the stores gain exactly what those outposts held.
  claim if not old @is_over() {
    dug = dug_per_circuit(old @town.people, @deck, @helm)
    fine_ore(@town) == fine_ore(old @town) + dug + 1800 * ore_in(result, @helm.tick)
      and @town.dust < 1800
  }

  claim if not old @is_over() { has_eaten(old @town, @town, food_in(result, @helm.tick)) }

  // Food comes from nowhere but the seed beds that were just collected.
  claim @town.food <= old @town.food + food_in(result, @helm.tick)

  if @is_over() { return [] }
  collected = pilot.roll(edit @helm, edit @trail, @deck.top_speed(), @is_following)
  proof if @is_following {
    pilot.only_climbs_out(old @helm, @deck.top_speed(), @helm.latitude)
  }

  @town.dig(@digging())
  @town.eat()
  @unload(collected)
  @town.people = @town.people_after(@helm.tick, @helm.lead(), @deck.beds())
  if @is_charging() { @charge += 1 }
  collected
}

fn Game.unload(edit self, collected: [Outpost]) {
  claim @town.food == old @town.food + food_in(collected, @helm.tick)
  claim @town.ore == old @town.ore + ore_in(collected, @helm.tick)

  for outpost in collected {
    goods = outpost.stored(@helm.tick)
    if outpost.kind == :seed_bed { @town.food += goods } else { @town.ore += goods }
  }
}

spec fn food_in(collected: [Outpost], tick: Int) -> Int {
  collected.sum(it => if it.kind == :seed_bed { goods_in(it, tick) } else { 0 })
}

spec fn ore_in(collected: [Outpost], tick: Int) -> Int {
  collected.sum(it => if it.kind == :seed_bed { 0 } else { goods_in(it, tick) })
}

pub fn Game.planted(self) -> List<Outpost> { @trail.standing.filter(it => it.kind != :wreck) }

// Each outpost that's still out there makes the next one dearer.
pub fn Game.outpost_price(self) -> Int {
  claim result == planting_price(self)

  6 + 2 * @trail.standing.count(it => it.kind != :wreck)
}

pub fn Game.is_on_deposit(self, kind: Kind) -> Bool {
  @deposits.any(it => it.favors == kind and it.place.is_within(ground.deposit_radius, @place()))
}

// What an outpost that was planted here would hold when it was ripe.
pub fn Game.crop_here(self, kind: Kind) -> Int {
  claim result == promised_crop(self, kind)

  at_equator = if kind == :seed_bed { 32 } else { 48 }
  bonus = if @is_on_deposit(kind) { deposit_bonus } else { 1 }
  at_equator * bonus * planet.richness(@helm.latitude) / 100
}

pub fn Game.planting_refusal(self, kind: Kind) -> PlantingRefusal? {
  if kind == :wreck { return :not_for_sale }
  if @is_over() { return :game_over }
  if @town.ore < @outpost_price() { return :too_poor }
  if @planted().any(it => ground.place_of(it).is_within(outpost_spacing, @place())) {
    return :crowded
  }

  none
}

pub fn Game.plant(edit self, kind: Kind) {
  claim succeeds == may_plant(old self, kind)
  claim if fails { identical(self, old self) }

  // It adds one outpost and takes its price. The others stay, and so does everything else.
  claim if succeeds {
    @trail.standing.last() is some(newest)
      and is_planted_by(old self, kind, newest)
      and @trail.standing == old @trail.standing + [newest]
  }

  claim if succeeds { has_paid(old @town, @town, planting_price(old self)) }
  claim if succeeds { has_chosen(old self, self) }

  // An outpost weighs nothing, and the city has to go all the way round to meet it again.
  claim @deck == old @deck
  claim if succeeds { @trail.standing.last()?.due == @helm.distance + 360_000 }

  if @planting_refusal(kind) is some(refusal) { fail refusal }
  crop = @crop_here(kind)
  @town.ore -= @outpost_price()
  due = @helm.distance + circuit
  @trail.add(Outpost { kind, latitude: @helm.latitude, due, planted_at: @helm.tick, crop })
  pilot.choose_course(edit @helm, @trail, @deck.top_speed(), @is_following)
}

// What the planting switch buys, and the pilot points out. Food isn't ore, so a seed bed on a
// spring is worth any price.
pub fn Game.is_worth_planting(self, kind: Kind) -> Bool {
  @is_on_deposit(kind) and (kind == :seed_bed or @crop_here(kind) > @outpost_price())
}

// Returns whether it planted.
pub fn Game.plant_if_worthwhile(edit self, kind: Kind) -> Bool {
  claim result == is_good_buy(old self, kind)
  claim if not result { identical(self, old self) }
  claim if result {
    @trail.standing.last() is some(newest)
      and is_planted_by(old self, kind, newest)
      and @trail.standing == old @trail.standing + [newest]
      and has_paid(old @town, @town, planting_price(old self))
      and has_chosen(old self, self)
  }

  // Once it's ripe, a mine that's bought in this way more than makes up for the ore that it took.
  claim if result and kind == :mine {
    @trail.standing.last() is some(newest) and @town.ore + newest.crop > old @town.ore
  }

  if not @is_worth_planting(kind) { return false }
  @plant(kind) catch _ { return false }
  true
}

spec fn is_good_buy(game: Game, kind: Kind) -> Bool {
  is_loss = kind == :mine and promised_crop(game, kind) <= planting_price(game)
  is_favored(game, kind) and may_plant(game, kind) and not is_loss
}

// Outposts have to be 12 degrees apart, though a wreck is never in the way.
spec fn may_plant(game: Game, kind: Kind) -> Bool {
  is_crowded = any it in game.trail.standing {
    it.kind != :wreck and is_near(game, Place { longitude: it.due, latitude: it.latitude }, 12_000)
  }

  kind != :wreck and not game.is_over() and game.town.ore >= planting_price(game) and not is_crowded
}

spec fn planting_price(game: Game) -> Int {
  6 + 2 * game.trail.standing.count(it => it.kind != :wreck)
}

// A new outpost stands just where the city is, and has only now begun to fill.
spec fn is_planted_by(game: Game, kind: Kind, outpost: Outpost) -> Bool {
  outpost.kind == kind
    and outpost.latitude == game.helm.latitude
    and outpost.due == game.helm.distance + 360_000
    and outpost.planted_at == game.helm.tick
    and outpost.crop == promised_crop(game, kind)
    and outpost.is_stop()
}

// On the richest ground, a seed bed yields 32 and a mine 48, or triple on the right kind of
// deposit.
spec fn promised_crop(game: Game, kind: Kind) -> Int {
  best = match kind {
    :seed_bed => if is_favored(game, kind) { 96 } else { 32 }
    else => if is_favored(game, kind) { 144 } else { 48 }
  }

  best * planet.richness(game.helm.latitude) / 100
}

spec fn is_favored(game: Game, kind: Kind) -> Bool {
  any it in game.deposits { it.favors == kind and is_near(game, it.place, 6000) }
}

// Here the proofs stop, since they share `is_within` with the code. It's tested in ground.tests.
spec fn is_near(game: Game, place: Place, radius: u16) -> Bool {
  place.is_within(radius, Place { longitude: game.helm.distance, latitude: game.helm.latitude })
}

pub fn Game.building_refusal(self, building: Building) -> DeckRefusal? {
  if @is_over() { return :game_over }
  if building == :beacon and @deck.beacons > 0 { return :already_built }
  if building == :beacon and @town.people < beacon_crew { return :too_few_people }
  if @deck.plots_used() >= deck.plots { return :deck_full }
  if @town.ore < @deck.price(building) { return :too_poor }
  none
}

fn Game.warning_about(self, changed: Deck) -> Warning? {
  shortfall = warning.if_slower_than_dusk(changed, @helm)
  stops_lost = @stops_lost_by(changed)
  if shortfall is none and stops_lost == 0 { none } else { Warning { shortfall, stops_lost } }
}

// Stops are the pilot's concern only while he's steering for them.
fn Game.stops_lost_by(self, changed: Deck) -> Int {
  claim @is_following or result == 0

  if @is_following {
    warning.count_lost_stops(@deck, changed, @helm, @trail.standing)
  } else {
    0
  }
}

spec fn is_harmless(game: Game, changed: Deck) -> Bool {
  warning.keeps_up_all_the_way(changed, game.helm) and game.stops_lost_by(changed) == 0
}

// The warning tells of both harms, each just if it would come.
spec fn is_whole_truth(danger: Warning, game: Game, changed: Deck) -> Bool {
  is_speed_right = match danger.shortfall {
    some(it) => warning.is_true_of(it, changed, game.helm)
    none => warning.keeps_up_all_the_way(changed, game.helm)
  }

  is_speed_right
    and danger.stops_lost == game.stops_lost_by(changed)
    and not is_harmless(game, changed)
}

// An engine never slows the city, so it needs no warning even if one more isn't enough.
pub fn Game.building_warning(self, building: Building) -> Warning? {
  claim if result is some(it) { is_whole_truth(it, self, @deck.plus(building)) }

  if building == :engine or @deck.count(building) == deck.plots { return none }
  @warning_about(@deck.plus(building))
}

// Fails with the pilot's Warning, if there is one.
pub fn Game.build(edit self, building: Building) {
  claim if fails { identical(self, old self) } else { has_bought(old self, self, building) }

  // The pilot holds up just what would leave the city too slow for dusk or for a stop, and never an
  // engine.
  claim if may_build(old self, building) {
    succeeds == (building == :engine or is_harmless(old self, (old @deck).plus(building)))
  } else {
    fails
  }

  // What's held up comes with a warning, and the warning is true.
  claim (fails Warning { .. }) == (fails and may_build(old self, building))
  claim if fails Warning(danger) { is_whole_truth(danger, self, @deck.plus(building)) }

  // A purchase that slows the city only goes through if it can still keep up with dusk.
  claim if @deck.top_speed() < old @deck.top_speed() {
    @deck.top_speed() >= planet.dusk_speed(@helm.latitude)
      and warning.keeps_up_all_the_way(@deck, @helm)
  }

  if @building_refusal(building) is some(refusal) { fail refusal }
  if @building_warning(building) is some(danger) { fail danger }
  @complete_purchase(building)
}

pub fn Game.build_despite_warning(edit self, building: Building) {
  // Overruling the pilot gets round the warning, and nothing else.
  claim succeeds == may_build(old self, building)
  claim if fails { identical(self, old self) } else { has_bought(old self, self, building) }

  @complete_purchase(building)
}

// Every purchase ends here, once the pilot has been heard or overruled.
fn Game.complete_purchase(edit self, building: Building) {
  claim if succeeds { @town.ore == old @town.ore - old @deck.price(building) }

  if @building_refusal(building) is some(refusal) { fail refusal }
  @town.ore -= @deck.price(building)
  @deck = @deck.plus(building)
  if @queued == building { @queued = none }
  pilot.choose_course(edit @helm, @trail, @deck.top_speed(), @is_following)
}

// Cancels the building if it's queued, and queues it if ore is all that it lacks. Returns whether
// it did either.
pub fn Game.queue_or_cancel(edit self, building: Building) -> Bool {
  claim identical(self, Game { ..old self, queued: @queued })
  claim if old @queued == building {
    result and @queued is none
  } else if is_eligible(old self, building) and not can_afford(old self, building) {
    result and @queued == building
  } else {
    not result and @queued == old @queued
  }

  if @queued == building {
    @queued = none
  } else if @building_refusal(building) == :too_poor {
    @queued = building
  } else {
    return false
  }

  true
}

// Whether the night would hold up this building, if it were queued.
pub fn Game.waits_for_twilight(self, building: Building) -> Bool {
  building != :engine and @helm.zone() == :night
}

// Returns whether it bought the queued building. This is no part of `advance`, or the forecasts
// would foresee it.
pub fn Game.build_queued(edit self) -> Bool {
  // Outside the night, it goes ahead just when an ordinary purchase would. So does an engine
  // anywhere. It never overrules the pilot.
  claim result
    == (old @queued is some(building)
      and may_build(old self, building)
      and (building == :engine
        or (not is_in_night(old @helm) and is_harmless(old self, (old @deck).plus(building)))))

  // What's bought is what was queued, at its full price, and it can't be bought again.
  claim if result {
    old @queued is some(building) and has_bought(old self, self, building) and @queued is none
  } else {
    identical(self, old self)
  }

  // Nobody who looks away comes back to a city that the queue has made slower than dusk.
  claim if @deck.top_speed() < old @deck.top_speed() {
    @deck.top_speed() >= planet.dusk_speed(@helm.latitude)
      and warning.keeps_up_all_the_way(@deck, @helm)
  }

  // A city that's in the night needs all the speed that it has, so it's bought nothing but an
  // engine.
  claim if is_in_night(old @helm) {
    @deck == Deck { ..old @deck, engines: @deck.engines }
      and @deck.top_speed() >= old @deck.top_speed()
  }

  building = @queued else return false
  if @waits_for_twilight(building) { return false }
  @build(building) catch _ { return false }
  true
}

spec fn may_build(game: Game, building: Building) -> Bool {
  is_eligible(game, building) and can_afford(game, building)
}

// The building has all that it needs, apart from ore.
spec fn is_eligible(game: Game, building: Building) -> Bool {
  Deck { engines, homes, workshops, beacons } = game.deck
  not game.is_over()
    and engines + homes + workshops + beacons < 24
    and (building != :beacon or (beacons == 0 and game.town.people >= 80))
}

spec fn can_afford(game: Game, building: Building) -> Bool {
  game.town.ore >= listed_price(building, number_of(building, game.deck))
}

// There's one more of the building, and it has been paid for in full.
spec fn has_bought(before: Game, after: Game, building: Building) -> Bool {
  has_gained(before.deck, after.deck, building, 1)
    and has_paid(before.town, after.town, listed_price(building, number_of(building, before.deck)))
    and after.charge == before.charge
    and has_chosen(before, after)
}

pub fn Game.scrapping_refusal(self, building: Building) -> DeckRefusal? {
  if @is_over() { return :game_over }
  if @deck.count(building) == 0 { return :none_built }
  if building == :engine and @deck.engines == 1 { return :last_engine }
  if @town.people > @deck.minus(building).beds() { return :lived_in }
  none
}

// Scrapping anything but an engine only makes the city faster.
pub fn Game.scrapping_warning(self, building: Building) -> Warning? {
  claim (result is not none)
    == (building == :engine
      and may_scrap(self, building)
      and not is_harmless(self, @deck.minus(building)))
  claim if result is some(it) { is_whole_truth(it, self, @deck.minus(building)) }

  // Without a warning, scrapping never slows the city to less than dusk's speed.
  claim if may_scrap(self, building) and result is none {
    speed = @deck.minus(building).top_speed()
    speed >= @deck.top_speed() or speed >= planet.dusk_speed(@helm.latitude)
  }

  if building != :engine or @scrapping_refusal(building) is not none { return none }
  @warning_about(@deck.minus(building))
}

pub fn Game.scrap(edit self, building: Building) {
  claim succeeds == may_scrap(old self, building)
  claim if fails { identical(self, old self) } else { has_scrapped(old self, self, building) }

  if @scrapping_refusal(building) is some(refusal) { fail refusal }
  @town.ore += @deck.refund(building)
  @deck = @deck.minus(building)
  if building == :beacon { @charge = 0 }
  pilot.choose_course(edit @helm, @trail, @deck.top_speed(), @is_following)
}

spec fn may_scrap(game: Game, building: Building) -> Bool {
  is_spare = match building {
    :engine => game.deck.engines > 1
    :home => game.town.people <= 10 * (game.deck.homes - 1)
    else => number_of(building, game.deck) > 0
  }

  is_spare and not game.is_over()
}

// There's one fewer of the building, and half of its price has come back.
spec fn has_scrapped(before: Game, after: Game, building: Building) -> Bool {
  refund = listed_price(building, number_of(building, after.deck)) / 2
  has_gained(before.deck, after.deck, building, -1)
    and has_paid(before.town, after.town, -refund)
    and has_chosen(before, after)
    and after.charge == (if building == :beacon { 0 } else { before.charge })
}
