// The field guide: what each plant needs, and notes on the tile that's pointed at.
import browser
import ./future
import ./lens
import ./looking
import ./notes
import ./paint/land
import ./play
import ./rules/tile { Cover, plants }

pub view Plants() {
  <section class="plants">
    <header><h2>"What grows back"</h2><small>"Pick one to see its range"</small></header>
    <ol>
      for plant in plants {
        <li>
          <lens.Choice
            lens={:reach(plant)}
            class="plain plant"
            aria-label="Show the range of {plant.name}"
          >
            <Plant plant={plant}/>
          </lens.Choice>
          <small>"age {plant.min_age}+"</small>
          <small>"range {plant.range}"</small>
        </li>
      }
    </ol>
  </section>
}

view Plant(plant: Cover) {
  <canvas
    width="120"
    height="128"
    aria-hidden="true"
    on.mount={keep_painted(element, plant)}
  ></canvas>
  <b>{plant.label}</b>
}

// A canvas comes back blank when the browser restarts its graphics.
fn keep_painted(canvas: HTMLCanvasElement, plant: Cover) {
  paint_specimen(canvas, plant)
  canvas.on_contextrestored(_ => paint_specimen(canvas, plant))
}

fn paint_specimen(canvas: HTMLCanvasElement, plant: Cover) {
  pen = canvas.get_context("2d") else return
  pen.set_transform(112, 0, 0, 112, 60, 75)
  pen.line_cap = :round
  land.paint_specimen(pen, plant)
}

pub view FieldNotes() {
  <section class="notes" aria-live="polite">
    if looking.pointed is some(index) {
      note = if future.shown_outlook is some(outlook) {
        notes.foretell(play.game.tiles, outlook, index, looking.future_turn)
      } else {
        notes.describe(looking.shown_tiles, play.game.flow, index, looking.turns_left)
      }

      <header><h2>{note.title}</h2><small>{note.facts}</small></header>
      <p>{note.sentence}</p>
    } else {
      <header><h2>"Field notes"</h2></header>
      if future.shown_outlook is none {
        <p>"Point at any tile to see its height, its age and what it's waiting for."</p>
      } else {
        <p>"Point at any tile to see its age then, and when each plant arrives."</p>
      }
    }
  </section>
}
