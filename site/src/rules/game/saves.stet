// Which saved games can be played on.
part of game

// Play would take two thousand years to reach this, and far longer to overflow from it.
const largest_saved_number = 1_000_000_000_000_000

// Loading checks the claims above, but they allow numbers so large that the next tick overflows.
pub fn resumable(saved: Game?) -> Game? {
  game = try saved
  var numbers: List<Int> = [game.helm.tick, game.helm.distance, game.trail.sown]
  numbers += [game.town.ore, game.town.food, game.town.dust, game.town.hunger]
  numbers += game.deposits.map(it => it.place.longitude)
  if numbers.all(it => -largest_saved_number <= it <= largest_saved_number) { game } else { none }
}
