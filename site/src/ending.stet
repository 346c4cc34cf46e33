// What takes the controls' place after the last turn: a verdict, and a look back through the ages.
import icons { Icon }
import ./islands
import ./looking
import ./play
import ./rules/score

pub view Ending() {
  live total = score.total(play.game.tiles)

  <section class="controls ending" aria-label="The end">
    <div role="status">
      <h2>"{score.rank(@total).title}: {@total} points"</h2>
      <p>{summary()}</p>
    </div>
    <input
      type="range"
      aria-label="Look back"
      min="0"
      max={play.game.history.size}
      value={looking.shown_turn}
      on.input={looking.look_back(value)}
    />
    <div class="actions">
      <button class="ghost" on.click={play.undo()}><Icon name={icons.undo_2}/>"Undo"</button>
      <button class="ghost" on.click={looking.watch()}>
        <Icon name={icons.play}/>"Watch it grow"
      </button>
      <button class="primary" on.click={islands.open()}>"Play again"</button>
    </div>
  </section>
}

fn summary() -> Text {
  (first, last) = (play.game.first_tiles, play.game.tiles)
  gained = score.count(last, :land) - score.count(first, :land)
  "You made {gained.with_noun("tile", "tiles")} of new land, and spared"
    + " {score.count(last, :old_forest)} of the {score.count(first, :old_forest)} tiles of old forest."
}
