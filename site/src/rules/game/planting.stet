// Planting mines and seed beds, by hand or by the switch.
part of game

// The right kind of deposit multiplies an outpost's crop by this.
const deposit_bonus = 3

// This is about a deposit's width, so a second outpost fits on one only at its very edge.
const outpost_spacing = 2 * ground.deposit_radius

pub type PlantingRefusal = game_over | too_poor | crowded | not_for_sale

pub fn Game.planted(self) -> List<Outpost> { @trail.standing.filter(it => it.kind != :wreck) }

// Each outpost that's still out there makes the next one dearer.
pub fn Game.outpost_price(self) -> Int {
  claim result == planting_price(self)

  6 + 2 * @trail.standing.count(it => it.kind != :wreck)
}

pub fn Game.is_on_deposit(self, kind: Kind) -> Bool {
  @deposits.any(it => it.favors == kind and it.place.is_within(ground.deposit_radius, @place()))
}

// What an outpost that was planted here would hold when it was ripe.
pub fn Game.crop_here(self, kind: Kind) -> Int {
  claim result == promised_crop(self, kind)

  at_equator = if kind == :seed_bed { 32 } else { 48 }
  bonus = if @is_on_deposit(kind) { deposit_bonus } else { 1 }
  at_equator * bonus * planet.richness(@helm.latitude) / 100
}

pub fn Game.planting_refusal(self, kind: Kind) -> PlantingRefusal? {
  if kind == :wreck { return :not_for_sale }
  if @is_over() { return :game_over }
  if @town.ore < @outpost_price() { return :too_poor }
  if @planted().any(it => ground.place_of(it).is_within(outpost_spacing, @place())) {
    return :crowded
  }

  none
}

pub fn Game.plant(edit self, kind: Kind) {
  claim succeeds == may_plant(old self, kind)
  claim if fails { identical(self, old self) }

  // It adds one outpost and takes its price. The others stay, and so does everything else.
  claim if succeeds {
    @trail.standing.last() is some(newest)
      and is_planted_by(old self, kind, newest)
      and @trail.standing == old @trail.standing + [newest]
  }

  claim if succeeds { has_paid(old @town, @town, planting_price(old self)) }
  claim if succeeds { has_chosen(old self, self) }

  // An outpost weighs nothing, and the city has to go all the way round to meet it again.
  claim @deck == old @deck
  claim if succeeds { @trail.standing.last()?.due == @helm.distance + 360_000 }

  if @planting_refusal(kind) is some(refusal) { fail refusal }
  crop = @crop_here(kind)
  @town.ore -= @outpost_price()
  due = @helm.distance + circuit
  @trail.add(Outpost { kind, latitude: @helm.latitude, due, planted_at: @helm.tick, crop })
  pilot.choose_course(edit @helm, @trail, @deck.top_speed(), @is_following)
}

// What the planting switch buys, and the pilot points out. Food isn't ore, so a seed bed on a
// spring is worth any price.
pub fn Game.is_worth_planting(self, kind: Kind) -> Bool {
  @is_on_deposit(kind) and (kind == :seed_bed or @crop_here(kind) > @outpost_price())
}

// Returns whether it planted.
pub fn Game.plant_if_worthwhile(edit self, kind: Kind) -> Bool {
  claim result == is_good_buy(old self, kind)
  claim if not result { identical(self, old self) }
  claim if result {
    @trail.standing.last() is some(newest)
      and is_planted_by(old self, kind, newest)
      and @trail.standing == old @trail.standing + [newest]
      and has_paid(old @town, @town, planting_price(old self))
      and has_chosen(old self, self)
  }

  // Once it's ripe, a mine that's bought in this way more than makes up for the ore that it took.
  claim if result and kind == :mine {
    @trail.standing.last() is some(newest) and @town.ore + newest.crop > old @town.ore
  }

  if not @is_worth_planting(kind) { return false }
  @plant(kind) catch _ { return false }
  true
}

spec fn is_good_buy(game: Game, kind: Kind) -> Bool {
  is_loss = kind == :mine and promised_crop(game, kind) <= planting_price(game)
  is_favored(game, kind) and may_plant(game, kind) and not is_loss
}

// Outposts have to be 12 degrees apart, though a wreck is never in the way.
spec fn may_plant(game: Game, kind: Kind) -> Bool {
  is_crowded = any it in game.trail.standing {
    it.kind != :wreck and is_near(game, Place { longitude: it.due, latitude: it.latitude }, 12_000)
  }

  kind != :wreck and not game.is_over() and game.town.ore >= planting_price(game) and not is_crowded
}

spec fn planting_price(game: Game) -> Int {
  6 + 2 * game.trail.standing.count(it => it.kind != :wreck)
}

// A new outpost stands just where the city is, and has only now begun to fill.
spec fn is_planted_by(game: Game, kind: Kind, outpost: Outpost) -> Bool {
  outpost.kind == kind
    and outpost.latitude == game.helm.latitude
    and outpost.due == game.helm.distance + 360_000
    and outpost.planted_at == game.helm.tick
    and outpost.crop == promised_crop(game, kind)
    and outpost.is_stop()
}

// On the richest ground, a seed bed yields 32 and a mine 48, or triple on the right kind of
// deposit.
spec fn promised_crop(game: Game, kind: Kind) -> Int {
  best = match kind {
    :seed_bed => if is_favored(game, kind) { 96 } else { 32 }
    else => if is_favored(game, kind) { 144 } else { 48 }
  }

  best * planet.richness(game.helm.latitude) / 100
}

spec fn is_favored(game: Game, kind: Kind) -> Bool {
  any it in game.deposits { it.favors == kind and is_near(game, it.place, 6000) }
}

// Here the proofs stop, since they share `is_within` with the code. It's tested in ground.tests.
spec fn is_near(game: Game, place: Place, radius: u16) -> Bool {
  place.is_within(radius, Place { longitude: game.helm.distance, latitude: game.helm.latitude })
}
