import ../advice
import ../session

pub view Pilot() {
  live latest = advice.for_game(session.current)

  <section class="panel pilot" class.urgent={@latest.is_urgent}>
    <h2>"Pilot"</h2>
    // A screen reader gives the countdown once, and not again in every second.
    <b role="status">{@latest.headline}<span aria-live="off">{@latest.countdown}</span></b>
    <p>{@latest.detail}</p>
  </section>
}
