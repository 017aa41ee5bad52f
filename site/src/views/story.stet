// How the journey begins, how far it has come, and how it ends.
import ../rules/game
import ../rules/planet { Zone }
import ../session
import ../session/lost_city
import ../session/record
import ../words

pub view Welcome() {
  <section class="panel story">
    <h2>"Day burns. Night freezes. Keep rolling."</h2>
    if lost_city.is_message_shown {
      <p id="lost-city" class="alarm" role="alert">
        "Your saved city couldn't be read, so this is a new one."
      </p>
    }
    <p>
      "Press the globe to steer. The equator is rich, but dusk races there, and every building "
      "weighs you down. What you plant is yours when you come round again."
    </p>
    // Some screen readers skip an alert that's there as the page loads, so the focus gives it too.
    <button
      class="primary"
      autofocus={lost_city.is_message_shown}
      aria-describedby={if lost_city.is_message_shown { "lost-city" } else { none }}
      on.click={session.toggle_pause()}
    >
      "Set out"
    </button>
  </section>
}

pub view Goals() {
  live city = session.current
  live has_beacon = @city.deck.beacons > 0
  live crew = if @has_beacon { game.beacon_crew } else { @city.town.people }

  <section class="goals">
    <h2>"Circuit {@city.helm.distance / planet.circuit + 1}"</h2>
    <Goal title="Grow to {game.beacon_crew} people" percent={100 * @crew / game.beacon_crew}/>
    <Goal title="Raise the beacon" percent={100 * @city.deck.beacons}/>
    <Goal title="Charge it in the tropics" percent={100 * @city.charge / game.full_charge}/>
  </section>
}

view Goal(title: Str, percent: Int) {
  <div>
    <div class="spread">
      <span>{title}</span>
      <small>
        if percent >= 100 { "✓ done" } else { "{percent}%" }
      </small>
    </div>
    <progress aria-label={title} max="100" value={percent}></progress>
  </div>
}

table epitaph(zone: Zone) -> Str {
  :day      => "The day burned the city."
  :twilight => "The city starved."
  :night    => "Night took the city."
}

pub view Ending() {
  live city = session.current
  live length = words.circuits(@city.helm.tick)

  <section class="panel story" role="alert">
    if @city.is_won() {
      <h2>"The beacon is lit."</h2>
      <p>
        "After {@length}, {@city.town.people.with_noun("person carries", "people carry")} "
        "a light of their own, and need never fear the night."
      </p>
    } else {
      <h2>{epitaph(@city.helm.zone())}</h2>
      <p>"It lasted {@length}. Another city will find the wreck."</p>
    }
    if record.quickest_win is some(ticks) {
      <small>"Your quickest beacon took {words.circuits(ticks)}."</small>
    }
    <button class="primary" autofocus on.click={session.start_over()}>"Found another city"</button>
  </section>
}
