// The dialog that explains the game.
import widgets/dialog
import widgets/shortcuts
import ./keys
import ./rules/terrain { turn_count }
import ./press

var is_open = false

pub fn open() {
  press.end_for_dialog()
  @is_open = true
}

pub view HowToPlay() {
  if @is_open {
    <dialog.Dialog class="help" aria-label="How to play" on.close={@is_open = false}>
      <h2 tabindex="-1" autofocus>"How to play"</h2>
      <p>
        "You are the volcano, and you have {turn_count} turns to leave a large and living island."
      </p>
      <Lessons/>
      <details>
        <summary>"Keys"</summary>
        <p>"Tab to the island. The arrows move over it, and Enter lays, lifts or moves a tile."</p>
        <shortcuts.Sheet commands={keys.commands}/>
      </details>
      <footer>
        <button class="primary" on.click={@is_open = false}>"Back to the island"</button>
      </footer>
    </dialog.Dialog>
  }
}

view Lessons() {
  <div class="lessons">
    <section>
      <h3>"Pour to the sea"</h3>
      "Lay lava tile by tile from the vent. It can branch, but it never runs uphill. Embers show "
      "where it can go, and how much it takes: deeper water takes more. Pick a molten tile to lift it. "
      "When the lava runs short, pick hollow embers to move your last tile there."
    </section>
    <section>
      <h3>"Mind the ridges"</h3>
      "A flow hardens into bare rock, one step higher than before. So an old channel becomes a "
      "ridge, and in time the vent can't feed it. You can always sleep through a turn."
    </section>
    <section>
      <h3>"Spare the forest"</h3>
      "Lichen, ferns, shrubs and trees return in that order, once the rock is old enough and a "
      "parent is in range. Each also seeds the stages before it. At first, only old forest seeds trees."
    </section>
    <section>
      <h3>"Mix the ages"</h3>
      "Butterflies come to a living tile that has three stages on and around it, and honeycreepers "
      "to one that has all four. They leave as it evens out, and only the final island counts."
    </section>
    <section class="ahead">
      <h3>"See where it's heading"</h3>
      "The outlook is how the game would go if your flow hardened now, and you then slept to the end. "
      "Until the flow reaches the sea, it's that of sleeping now. “Heading for” is its final score, "
      "with what the flow gains or loses against sleeping. “Future” shows it after any turn, and you "
      "can go on playing there. A glowing rim marks your flow, and violet marks a spared tile that "
      "it sets back. Point at a tile to see when each plant arrives."
    </section>
  </div>
}
