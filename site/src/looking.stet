// What the player is looking at. None of it is saved.
import ./lens
import ./paint/scene { Scene }
import ./play

// The pointer goes by this, which leaves out the future. So it does the same in the Future view,
// and a drag doesn't work out the future for each tile that it lays.
pub live scene = Scene {
  lens: lens.chosen,
  tiles: play.shown_tiles,
  turns_done: play.shown_turn,
  flow: play.game.flow,
  openings: play.openings,
  last_tile: play.game.last_tile(),
  landings: play.landings,
  pointed: play.pointed,
}
