// What the city has, and how fast that's changing.
import icons { Icon }
import ../session

pub view Stores() {
  live town = session.current.town

  <dl class="stores">
    <div id="ore" class="ore">
      <dt><Icon name={icons.gem}/>"Ore"</dt>
      <dd class="amount">{@town.ore.with_commas()}</dd>
      <dd><small>"+{session.current.digging()} a circuit"</small></dd>
    </div>
    <div id="food" class="food" class.alarm={@town.food < @town.people}>
      <dt><Icon name={icons.wheat}/>"Food"</dt>
      <dd class="amount">{@town.food.with_commas()}</dd>
      <dd><small>"−{@town.appetite()} a circuit"</small></dd>
    </div>
    <div id="people">
      <dt><Icon name={icons.users}/>"People"</dt>
      <dd class="amount">{@town.people}</dd>
      <dd><small>"{session.current.deck.beds()} beds"</small></dd>
    </div>
  </dl>
}
