// Which part of the island the window shows. Sizes on the screen are in CSS pixels.
import shading { Camera2d, Vec2, vec2 }
import extra/gestures { Motion, Placement }
import ../land/island

const most_zoom = 4.0

pub data Camera { width: F64, height: F64, placement: Placement }

fn fitting_scale(width: F64, height: F64) -> F64 {
  size = island.size.to_f64()
  max(min(width / size.x, height / size.y), 0.1)
}

// Shows the whole island, in the middle of the window.
pub fn Camera.new(width: F64, height: F64) -> Camera {
  size = island.size.to_f64()
  scale = fitting_scale(width, height)
  placement = Placement { x: (width - size.x * scale) / 2, y: (height - size.y * scale) / 2, scale }
  Camera { width, height, placement }
}

// Keeps the place that's in the middle, and the zoom as a multiple of the one that fits the island.
pub fn Camera.resize(edit self, width: F64, height: F64) {
  (east, south) = @placement.point_under(@width / 2, @height / 2)
  scale = @placement.scale / fitting_scale(@width, @height) * fitting_scale(width, height)
  @placement = Placement { x: width / 2 - east * scale, y: height / 2 - south * scale, scale }
  (@width, @height) = (width, height)
}

// Pans and zooms, but keeps the middle of the window on the map, so that the island can't be lost.
pub fn Camera.follow(edit self, motion: Motion) {
  least = fitting_scale(@width, @height)
  @placement.follow(motion, min_scale: least, max_scale: least * most_zoom)
  size = island.size.to_f64() * @placement.scale
  @placement.x = @placement.x.clamp(@width / 2 - size.x, @width / 2)
  @placement.y = @placement.y.clamp(@height / 2 - size.y, @height / 2)
}

// The same zoom, with the map's top left corner in the window's.
pub fn Camera.unpanned(self) -> Camera {
  Camera { ..self, placement: Placement { scale: @placement.scale } }
}

pub fn Camera.pixels_per_mile(self) -> F32 { F32(@placement.scale) }

pub fn Camera.to_map(self, x: F64, y: F64) -> Vec2 {
  (east, south) = @placement.point_under(x, y)
  vec2(F32(east), F32(south))
}

pub fn Camera.to_screen(self, at: Vec2) -> (F64, F64) {
  (@placement.x + F64(at.x) * @placement.scale, @placement.y + F64(at.y) * @placement.scale)
}

// Whether the window has a place in it, or comes within this many miles of it each way.
pub fn Camera.shows(self, at: Vec2, miles: F32) -> Bool {
  (x, y) = @to_screen(at)
  margin = F64(miles) * @placement.scale
  -margin < x < @width + margin and -margin < y < @height + margin
}

pub fn Camera.shown(self) -> Camera2d {
  Camera2d { top_left: @to_map(0, 0), size: @to_map(@width, @height) - @to_map(0, 0) }
}
