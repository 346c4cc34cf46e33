// The page, which only arranges its parts. play.stet has the saved game, and rules/ has its rules.
import ./changes  // It has no view, only a task.
import ./controls { Controls }
import ./ending { Ending }
import ./future { LookAhead }
import ./guide { FieldNotes, Plants }
import ./help
import ./islands
import ./keys
import ./lens
import ./paint/lettering { CanvasLettering, Lettering }
import ./play
import ./scoreboard { Score, Timeline }
import ./sound { MuteButton }
import ./speaker { Speaker, WebAudio }
import ./stage { Island }

with Lettering = CanvasLettering {}
with Speaker = WebAudio {}

view Page() {
  <main class="game dark" on.keydown={keys.press_anywhere(event)}>
    <Masthead/>
    <Island/>
    if play.game.is_over() { <Ending/> } else { <Controls/> }
    <lens.Picker/>
    <aside class="panel">
      <LookAhead/>
      <Timeline/>
      <Score/>
      <FieldNotes/>
      <Plants/>
    </aside>
    <islands.Chooser/>
    <help.HowToPlay/>
  </main>
}

view Masthead() {
  <header class="masthead">
    <h1><em>"Green"</em>" After the Lava"</h1>
    <div class="lead">
      <p>"Pour lava to the sea to make new land. Spare the old forest, which has to seed it."</p>
      if play.is_save_unreadable {
        <p role="alert">"Your saved game couldn't be read, so this is a new one."</p>
      }
    </div>
    <div class="tools">
      <span class="island-number">"Island {play.island}"</span>
      <button class="ghost small" on.click={help.open()}>"How to play"</button>
      <button class="ghost small" on.click={islands.open()}>"New island"</button>
      <MuteButton/>
    </div>
  </header>
}
