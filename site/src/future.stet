// The Future view: which island it shows, and the slider that picks its turn.
import ./lens
import ./looking
import ./paint/scene { Future }
import ./play

// The game's outlook while Future shows, and its island at the slider's turn. Both are none in any
// other view.
pub live shown_outlook = if lens.chosen == :future { play.outlook } else { none }

pub live shown_island: Future? = if @shown_outlook is some(outlook)
    and play.outlook_if_asleep is some(asleep) {
  Future {
    tiles: outlook.after(looking.future_turn),
    has_hardened: not outlook.covered.is_empty(),
    set_back: outlook.set_back(asleep, looking.future_turn),
  }
} else {
  none
}

pub view LookAhead() {
  if @shown_outlook is some(outlook) {
    <section class="future">
      <h2>"After turn {looking.future_turn}, if you pour no more"</h2>
      <label>
        "Look ahead"
        <input
          type="range"
          min={outlook.first_turn}
          max={outlook.last_turn()}
          value={looking.future_turn}
          on.input={looking.look_ahead(value)}
        />
      </label>
      if @shown_island is some(shown) and not shown.set_back.is_empty() {
        <p>
          "This flow sets back {shown.set_back.size.with_noun("tile", "tiles")} that it spares."
        </p>
      }
    </section>
  }
}
