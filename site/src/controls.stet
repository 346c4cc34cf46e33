// The bar under the island: the lava that's left, a line of advice, and the ways to end a turn.
import icons { Icon }
import ./advice
import ./play

pub view Controls() {
  <section class="controls" aria-label="This turn">
    <p class="advice" role="status">
      if play.refusal is some(obstacle) {
        <strong>{advice.explain(obstacle)}</strong>
      } else {
        {advice.next_step(play.game)}
      }
      if advice.warning(play.game) is some(warning) { " " <strong>{warning}</strong> }
    </p>
    <Gauge left={play.game.lava_left()} supply={play.game.supply()}/>
    <div class="actions">
      <button class="ghost" disabled={not play.can_undo} on.click={play.undo()}>
        <Icon name={icons.undo_2}/>"Undo"
      </button>
      <button class="ghost" on.click={play.sleep_a_turn()}><Icon name={icons.moon}/>"Sleep"</button>
      <button class="primary" disabled={not play.game.can_harden()} on.click={play.harden()}>
        "Let it harden"
      </button>
    </div>
  </section>
}

view Gauge(left: Int, supply: Int) {
  <div class="gauge">
    <span>"{left} of {supply} lava left"</span>
    <div aria-hidden="true">
      for i in 0..supply { <i class.spent={i >= left}></i> }
    </div>
  </div>
}
