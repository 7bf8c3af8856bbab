// Which part of the room the viewer sees from the ceiling.
import shading { Camera2d, Vec2, vec2 }
import extra/gestures { Motion, Placement }
import ../party/room

// The view may reach this many meters past the walls.
const margin = 1.0
const legible_pixels_per_meter = 14.0
const most_pixels_per_meter = 130.0

// The canvas is `width` by `height` CSS pixels. The placement says where the middle of the room is
// on it, and how many pixels make a meter.
pub type Viewpoint {
  width: F64 = 0.0,
  height: F64 = 0.0,
  placement: Placement = Placement {},
  is_chosen: Bool = false,
}

pub fn Viewpoint.new() -> Viewpoint { Viewpoint {} }

fn half_width() -> F64 { F64(room.half_size.x) + margin }

fn half_height() -> F64 { F64(room.half_size.y) + margin }

fn Viewpoint.scale_that_fits(self) -> F64 {
  min(@width / half_width(), @height / half_height()) / 2.0
}

// The whole room is kept in view, unless the guests would be too small to make out, or the viewer
// has chosen a view of their own.
pub fn Viewpoint.resize(edit self, width: F64, height: F64) {
  (wider, taller) = (max(width, 1.0) - @width, max(height, 1.0) - @height)
  if wider == 0.0 and taller == 0.0 { return }
  (@width, @height) = (max(width, 1.0), max(height, 1.0))
  if @is_chosen {
    @follow(Motion { x: 0.0, y: 0.0, dx: wider / 2.0, dy: taller / 2.0 })
  } else {
    scale = max(@scale_that_fits(), legible_pixels_per_meter)
    @placement = Placement { x: @width / 2.0, y: @height / 2.0, scale }
  }
}

pub fn Viewpoint.follow(edit self, motion: Motion) {
  @is_chosen = true
  least = @scale_that_fits()
  @placement.follow(motion, min_scale: least, max_scale: max(least, most_pixels_per_meter))
  @placement.x = keep_in_view(@placement.x, @width, half_width() * @placement.scale)
  @placement.y = keep_in_view(@placement.y, @height, half_height() * @placement.scale)
}

// Brings a place as near to the middle as the walls allow, without zooming.
pub fn Viewpoint.center_on(edit self, place: Vec2) {
  scale = @placement.scale
  x = keep_in_view(@width / 2.0 - F64(place.x) * scale, @width, half_width() * scale)
  y = keep_in_view(@height / 2.0 - F64(place.y) * scale, @height, half_height() * scale)
  if (x, y) != (@placement.x, @placement.y) {
    (@placement, @is_chosen) = (Placement { x, y, scale }, true)
  }
}

// Each way, the room either covers the canvas or is in the middle of it.
fn keep_in_view(middle: F64, canvas: F64, half_room: F64) -> F64 {
  slack = max(half_room - canvas / 2.0, 0.0)
  middle.clamp(canvas / 2.0 - slack, canvas / 2.0 + slack)
}

// The place in the room that's drawn at this point of the canvas.
pub fn Viewpoint.place_under(self, x: F64, y: F64) -> Vec2 {
  (across, down) = @placement.point_under(x, y)
  vec2(F32(across), F32(down))
}

pub fn Viewpoint.camera(self) -> Camera2d {
  top_left = @place_under(0.0, 0.0)
  Camera2d { top_left, size: @place_under(@width, @height) - top_left }
}
