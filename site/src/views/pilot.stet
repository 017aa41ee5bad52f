import ../advice
import ../session

pub view Pilot() {
  live latest = advice.for_game(session.current)

  <section class="panel pilot" class.urgent={@latest.is_urgent}>
    <h2>"Pilot"</h2>
    <b role="status">{@latest.headline}</b>
    <p>{@latest.detail}</p>
  </section>
}
