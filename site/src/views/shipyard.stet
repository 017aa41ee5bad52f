// The city's speed against dusk's, and the buildings that change it.
import icons { Icon }
import ../rules/deck { Building }
import ../rules/game { DeckRefusal, Game }
import ../rules/planet
import ../session
import ../words

table title(building: Building) -> Str {
  :engine   => "Engine"
  :home     => "Home"
  :workshop => "Workshop"
  :beacon   => "Beacon"
}

table benefit(building: Building) -> Str {
  :engine   => "Thrust"
  :home     => "10 beds"
  :workshop => "More ore"
  :beacon   => "The goal"
}

table excuse(refusal: DeckRefusal) -> Str {
  :game_over      => "The journey is over"
  :too_poor       => "Not enough ore"
  :deck_full      => "No plot is free"
  :already_built  => "Raised"
  :too_few_people => "Needs 80 people"
  :none_built     => "There's none to scrap"
  :last_engine    => "The last engine has to stay"
  :lived_in       => "People live there"
}

// What the queued building is waiting for.
fn queue_status(city: Game, building: Building) -> Text {
  match city.building_refusal(building) {
    some(:too_poor) => "Queued · {city.deck.price(building) - city.town.ore} ore to go"
    some(reason) => "Queued · {excuse(reason)}"
    none => match city.building_warning(building) {
      some(danger) if danger.shortfall is none => "Queued · Would cost a stop"
      some(_) => "Queued · Too heavy"
      none if city.waits_for_twilight(building) => "Queued · Waits for twilight"
      none => "Queued"
    }
  }
}

fn icon(building: Building) -> icons.Drawing {
  match building {
    :engine => icons.flame
    :home => icons.house
    :workshop => icons.factory
    :beacon => icons.tower_control
  }
}

pub view Shipyard() {
  <section class="panel shipyard" aria-label="Shipyard">
    <SpeedGauge/>
    for building in Building.all {
      <div class="listing">
        <BuildButton building={building}/><ScrapButton building={building}/>
      </div>
    }
  </section>
}

view SpeedGauge() {
  live carried = session.current.deck
  live speed = @carried.top_speed()
  live needed = planet.dusk_speed(session.current.helm.latitude)

  <div id="speeds" class.alarm={@speed < @needed}>
    <div class="spread">
      <span>"Top speed " <b>{words.speed(@speed)}</b></span>
      <span>"Dusk " <b>{words.speed(@needed)}</b></span>
    </div>
    // The gauge ends at 60 km/h, which no city can reach.
    <div class="gauge">
      <div style.width="{F64(@speed) / 6.0}%"></div>
      <i style.left="{F64(@needed) / 6.0}%"></i>
    </div>
    <div class="spread">
      <small>"{@carried.weight().with_commas()} tonnes"</small>
      <small>"{@carried.plots_used()} of {deck.plots} plots"</small>
    </div>
  </div>
}

view BuildButton(building: Building) {
  live carried = session.current.deck
  live refusal = session.current.building_refusal(building)
  live is_barred = @refusal is some(reason) and reason != :too_poor
  live is_queued = session.current.queued == building

  <button
    class="offer"
    class.unaffordable={@refusal == :too_poor}
    class.queued={@is_queued}
    aria-label="Build {building.name}"
    aria-describedby={if @is_queued { "queue-status" } else { none }}
    disabled={@is_barred and not @is_queued}
    on.click={session.build_or_change_queue(building)}
  >
    <Icon name={icon(building)}/>
    <b>"{title(building)} " <small>"×{@carried.count(building)}"</small></b>
    <span class="ore">"{@carried.price(building)} ore"</span>
    if @is_queued {
      <small id="queue-status">{queue_status(session.current, building)}</small>
    } else {
      <small>"{benefit(building)} · {building.weight} t"</small>
    }
    if not @is_barred {
      <small class.alarm={session.current.building_warning(building) is not none}>
        "→ {words.speed(@carried.plus(building).top_speed())}"
      </small>
    } else if not @is_queued and @refusal is some(reason) {
      <small>{excuse(reason)}</small>
    }
  </button>
}

// One that's refused can still take the focus, so that the keyboard can get at the reason.
view ScrapButton(building: Building) {
  live refusal = session.current.scrapping_refusal(building)
  live offer = "Scrap one for {session.current.deck.refund(building)} ore"

  <button
    class="ghost icon small"
    aria-label="Scrap {building.name}"
    data-tip={if @refusal is some(reason) { "{excuse(reason)}" } else { @offer }}
    aria-disabled={@refusal is not none}
    on.click={session.scrap(building)}
  >
    <Icon name={icons.trash_2}/>
  </button>
}
