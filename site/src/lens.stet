// The choice of how to look at the island.
import ./paint/scene { Lens }
import ./play

pub var chosen = Lens.nature

// A game that's over has no future, whichever tab ended it.
fn is_offered(lens: Lens) -> Bool { lens != :future or not play.game.is_over() }

task give_way {
  run while not is_offered(@chosen)

  @chosen = :nature
}

// Choosing a lens a second time puts it away.
pub fn toggle(lens: Lens) {
  if not is_offered(lens) { return }
  @chosen = if @chosen == lens { :nature } else { lens }
}

pub view Picker() {
  <div class="lenses">
    <div class="segmented" role="group" aria-label="Show">
      <Choice lens={:nature}>"Island"</Choice>
      <Choice lens={:heights}>"Heights"</Choice>
      <Choice lens={:ages}>"Ages"</Choice>
      <Choice lens={:future} disabled={not is_offered(:future)}>"Future"</Choice>
    </div>
    if @chosen is :reach(plant) { <p>"Lit tiles are in range of {plant.name}."</p> }
  </div>
}

pub view Choice(lens: Lens, children: view(), ...button) {
  <button ... aria-pressed={@chosen == lens} on.click={toggle(lens)}>children()</button>
}
