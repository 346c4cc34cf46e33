// The bar under the island: the lava that's left, the score that it's heading for, a line of
// advice, and the ways to end a turn.
import icons { Icon }
import ./advice
import ./play

pub view Controls() {
  <section class="controls" aria-label="This turn">
    <p class="advice" role="status">
      if play.refusal is some(obstacle) {
        <strong>{advice.explain(obstacle)}</strong>
      } else {
        {advice.next_step(play.game)}
      }
      if advice.warning(play.game) is some(warning) { " " <strong>{warning}</strong> }
    </p>
    <div class="standing">
      <Gauge left={play.game.lava_left()} supply={play.game.supply()}/>
      <Heading/>
    </div>
    <div class="actions">
      <button class="ghost" disabled={not play.can_undo} on.click={play.undo()}>
        <Icon name={icons.undo_2}/>"Undo"
      </button>
      <button class="ghost" on.click={play.sleep_a_turn()}><Icon name={icons.moon}/>"Sleep"</button>
      <button class="primary" disabled={not play.game.can_harden()} on.click={play.harden()}>
        "Let it harden"
      </button>
    </div>
  </section>
}

view Gauge(left: Int, supply: Int) {
  <div class="gauge">
    <span>"{left} of {supply} lava left"</span>
    <div aria-hidden="true">
      for i in 0..supply { <i class.spent={i >= left}></i> }
    </div>
  </div>
}

view Heading() {
  live total = play.outlook?.final_score()
  live if_asleep = play.outlook_if_asleep?.final_score()

  if @total is some(total) {
    <p class="heading">
      "Heading for {total}"
      if play.game.can_harden() and @if_asleep is some(if_asleep) {
        change = total - if_asleep
        if change >= 0 { <b class="gain">" (+{change})"</b> }
        if change < 0 { <b class="loss">" (−{-change})"</b> }
      }
    </p>
  }
}
