import ./controls { Controls }
import ./guide { FieldNotes, Plants }
import ./lens
import ./scoreboard { Score, Timeline }
import ./stage { Island }

view Page() {
  <main class="game dark">
    <header class="masthead">
      <h1><em>"Green"</em>" After the Lava"</h1>
    </header>
    <Island/>
    <Controls/>
    <lens.Picker/>
    <aside class="panel">
      <Timeline/>
      <Score/>
      <Plants/>
      <FieldNotes/>
    </aside>
  </main>
}
