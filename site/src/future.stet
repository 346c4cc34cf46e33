// The Future view: which island it shows, and the slider that picks its turn.
import ./lens
import ./paint/scene { Future }
import ./play

// These are none in any other view.
pub live outlook = if lens.chosen == :future { play.ahead } else { none }

pub live shown = @outlook.map(outlook => Future {
  tiles: outlook.after(play.future_turn),
  has_hardened: not outlook.covered.is_empty(),
})

pub view LookAhead() {
  if @outlook is some(outlook) {
    <section class="future">
      <h2>"After turn {play.future_turn}, if you pour no more"</h2>
      <label>
        "Look ahead"
        <input
          type="range"
          min={outlook.first_turn}
          max={outlook.last_turn()}
          value={play.future_turn}
          on.input={play.look_ahead(value)}
        />
      </label>
    </section>
  }
}
