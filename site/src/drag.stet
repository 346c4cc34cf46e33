// What a drag lays as it goes. press.stet says when one begins and ends.
import ./looking
import ./paint/aim
import ./paint/camera { Point }
import ./play
import ./rules/way { way_to }

pub type Drag {
  crossed: List<Int> = [],
  // Whether it has been refused a tile since it last laid one.
  is_stalled: Bool = false,
}

pub fn Drag.new() -> Drag { Drag {} }

// A drag is under way once it has been on a second tile.
pub fn Drag.is_under_way(self) -> Bool { @crossed.size > 1 }

// Goes straight from each of these points to the next.
pub fn Drag.pour_along(edit self, path: [Point]) {
  @pour_at(path[0])
  for i in 1..path.size {
    for point in aim.points_along(looking.scene.tiles, path[i - 1], path[i]) { @pour_at(point) }
  }
}

fn Drag.pour_at(edit self, point: Point) {
  shown = camera.tile_shown_at(looking.scene.tiles, point) else return
  if not @crossed.has(shown) { @crossed.push(shown) }
  target = aim.tile_aimed_at(looking.scene, point) else return
  if play.game.flow.has(target) { return }
  if way_to(play.game, @crossed, target) is some(way) {
    for index in way { play.lay(index) }
    @is_stalled = false
  } else if not @is_stalled {
    play.refuse(target)
    @is_stalled = true
  }
}
