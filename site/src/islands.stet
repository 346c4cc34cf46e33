// The dialog for choosing an island.
import widgets/dialog
import ./play
import ./press

const last_island = 99_999

type IslandNumber = Int where 1 <= it <= last_island, "Choose a number from 1 to 99999."

var is_open = false

pub fn open() {
  press.end_for_dialog()
  @is_open = true
}

pub view Chooser() {
  if @is_open {
    <dialog.Dialog aria-label="Choose an island" on.close={@is_open = false}><Form/></dialog.Dialog>
  }
}

view Form() {
  var number = IslandNumber.of(1 + Random.below(last_island))

  <form on.submit={if @number is some(number) { begin(number) }}>
    <h2>"Choose an island"</h2>
    <p class="muted">"A number always gives the same island, so a friend can play yours."</p>
    <label>
      "Island number"
      <input inputmode="numeric" value={edit @number}/>
    </label>
    if play.can_undo {
      <p class="warning">"Your game on island {play.island} will be lost."</p>
    }
    <footer>
      // One Enter too many mustn't lose a game.
      <button type="button" class="ghost" autofocus={play.can_undo} on.click={@is_open = false}>
        "Cancel"
      </button>
      <button type="button" on.click={begin(play.island)}>"Restart island {play.island}"</button>
      <button class="primary" disabled={@number is none}>"Begin"</button>
    </footer>
  </form>
}

fn begin(island: Int) {
  play.begin(island)
  @is_open = false
}
