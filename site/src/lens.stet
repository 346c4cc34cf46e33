// The choice of how to look at the island.
import ./paint/scene { Lens }

pub var chosen = Lens.nature

// Choosing a lens a second time puts it away.
pub fn toggle(lens: Lens) {
  @chosen = if @chosen == lens { :nature } else { lens }
}

pub view Picker() {
  <div class="lenses">
    <div class="segmented" role="group" aria-label="Show">
      <Choice lens={:nature}>"Island"</Choice>
      <Choice lens={:heights}>"Heights"</Choice>
      <Choice lens={:ages}>"Ages"</Choice>
    </div>
    if @chosen is :reach(plant) { <p>"Lit tiles are in range of {plant.name}."</p> }
  </div>
}

pub view Choice(lens: Lens, children: view(), ...button) {
  <button ... aria-pressed={@chosen == lens} on.click={toggle(lens)}>children()</button>
}
