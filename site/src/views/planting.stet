// The buttons that leave a mine or a seed bed where the city is.
import icons { Icon }
import ../rules/outposts { Kind }
import ../session
import ../session/planting_switch
import ../words

pub view Planting() {
  <section class="panel planting" aria-label="Planting">
    <PlantButton kind={:mine} icon={icons.pickaxe} deposit="lode" shortcut="M"/>
    <PlantButton kind={:seed_bed} icon={icons.sprout} deposit="spring" shortcut="S"/>
    <label>
      <input
        type="checkbox"
        role="switch"
        checked={planting_switch.is_on}
        on.change={planting_switch.set(checked)}
      />
      "Plant on every spring, and lodes that pay"
    </label>
  </section>
}

view PlantButton(kind: Kind, icon: icons.Drawing, deposit: Str, shortcut: Str) {
  live refusal = session.current.planting_refusal(kind)
  live is_favored = session.current.is_on_deposit(kind)

  <button
    class="offer"
    class.favored={session.current.is_worth_planting(kind) and @refusal is none}
    aria-label="Plant {words.outpost(kind).lower_ascii()}"
    disabled={@refusal is not none}
    on.click={session.plant(kind)}
  >
    <Icon name={icon}/>
    <b>"{words.outpost(kind)} " <kbd class="wide-only">{shortcut}</kbd></b>
    <span class="ore">"{session.current.outpost_price()} ore"</span>
    <small>
      if @refusal == :crowded {
        "Too near another"
      } else if @is_favored {
        "On a {deposit}: ×3"
      } else {
        "Best on a {deposit}"
      }
    </small>
    <small>"yields {words.goods(kind, session.current.crop_here(kind))}"</small>
  </button>
}
