// All tabs share one journey. The others pause and follow, so they never save an old one over it.
part of session

// Tabs that open on one damaged save each start a city, and all take up the first to be saved.
// After that, the planet changes only if the player founds another.
var has_shared_city = false

fn follow_other_tab() {
  // A question that's open was about the city as it used to be.
  withdraw_question()
  game = resumable(@saved.value) else return
  if @has_shared_city and game.deposits != @current.deposits { @has_founded_another = true }
  @has_shared_city = true
  take_up(game)
}
