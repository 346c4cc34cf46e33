import browser
import ./paint/painter { Painter }
import ./rules/terrain

var game = terrain.new_game(1)

fn animate(canvas: HTMLCanvasElement) {
  var artist = Painter(canvas) else return
  loop {
    now = await Window.next_frame()
    artist.paint(@game.tiles, now / 1000.0)
  }
}

view Page() {
  <main class="game dark">
    <canvas role="img" aria-label="The island" on.mount={await animate(element)}></canvas>
  </main>
}
