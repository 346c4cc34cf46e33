// The player's choice of view: Island, Heights, Ages, Future or a plant's range. The code calls
// each a lens, since a view in Stet is a part of the page.
import ./paint/scene { Lens }
import ./play

pub var chosen = Lens.island

// A game that's over has no future, whichever tab ended it.
fn is_offered(lens: Lens) -> Bool { lens != :future or not play.game.is_over() }

task give_way {
  run while not is_offered(@chosen)

  @chosen = :island
}

// Choosing a lens a second time puts it away.
pub fn toggle(lens: Lens) {
  if not is_offered(lens) { return }
  @chosen = if @chosen == lens { :island } else { lens }
}

pub view Picker() {
  <div class="lenses">
    <div class="segmented" role="group" aria-label="Show">
      <Choice lens={:island}>"Island"</Choice>
      <Choice lens={:heights}>"Heights"</Choice>
      <Choice lens={:ages}>"Ages"</Choice>
      <Choice lens={:future} disabled={not is_offered(:future)}>"Future"</Choice>
    </div>
    if @chosen is :reach(plant) { <p>"Lit tiles are in range of {plant.name}."</p> }
  </div>
}

pub view Choice(lens: Lens, children: view(), ...button) {
  <button ... aria-pressed={@chosen == lens} on.click={toggle(lens)}>children()</button>
}
