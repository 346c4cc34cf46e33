import ./controls { Controls }
import ./ending { Ending }
import ./guide { FieldNotes, Plants }
import ./islands
import ./lens
import ./play
import ./scoreboard { Score, Timeline }
import ./stage { Island }

view Page() {
  <main class="game dark">
    <header class="masthead">
      <h1><em>"Green"</em>" After the Lava"</h1>
      <div class="tools">
        <span class="island-number">"Island {play.island}"</span>
        <button class="ghost small" on.click={islands.open()}>"New island"</button>
      </div>
    </header>
    <Island/>
    if play.game.is_over() { <Ending/> } else { <Controls/> }
    <lens.Picker/>
    <aside class="panel">
      <Timeline/>
      <Score/>
      <Plants/>
      <FieldNotes/>
    </aside>
    <islands.Chooser/>
  </main>
}
