// A folding screen, which muffles the sounds that cross it and stands in the guests' way.
import shading { Vec2, clamp, direction, mix, saturate, sign, vec2 }
import ./room { distance, inset, keep_inside, limit }

pub const screen_count = 7
pub const half_length: F32 = 3.5

// The share of a sound that gets past a screen.
pub const leak: F32 = 0.08

// A guest needs this many meters to pass between a screen and a wall.
const narrowest_gap: F32 = 1

// The two ways along a screen.
pub const sides: [F32; 2] = [-1, 1]

// `along` is a unit vector.
pub data Screen { center: Vec2, along: Vec2 }

pub fn at_first() -> [Screen; screen_count] {
  [
    standing(-20, -9.5, 0.1),
    standing(-14.5, -14.5, 1.5),
    standing(17, -8, 0.75),
    standing(21, 9.5, -0.15),
    standing(14, 14.5, 1.7),
    standing(-16, 8, 0.7),
    standing(0, 0, -0.5),
  ]
}

pub fn standing(x: F32, y: F32, angle: F32) -> Screen {
  Screen { center: vec2(x, y), along: direction(angle) }
}

// Whether the straight line between two places passes through it.
pub fn Screen.blocks(self, from: Vec2, to: Vec2) -> Bool {
  start = @distance_across(from)
  end = @distance_across(to)
  if start * end >= 0 { return false }
  mix(@distance_along(from), @distance_along(to), start / (start - end)).abs() <= half_length
}

// Whether a guest can't walk straight between two places. The gap between a closed end and the wall
// is as good as more screen, and so is the `berth` that's given to an open end.
pub fn Screen.bars_way(self, from: Vec2, to: Vec2, berth: F32 = 0) -> Bool {
  sides.any(side => {
    extra = if @is_closed(side) { narrowest_gap } else { berth }
    Screen { ..self, center: @point(side * extra) }.blocks(from, to)
  })
}

// Whether this end is too near a wall for a guest to pass.
pub fn Screen.is_closed(self, side: F32) -> Bool {
  inset(@point(side * half_length)) < narrowest_gap
}

// These run for every voice, ear and screen in each beat, so they avoid making vectors.
inline fn Screen.distance_along(self, at: Vec2) -> F32 {
  (at.x - @center.x) * @along.x + (at.y - @center.y) * @along.y
}

inline fn Screen.distance_across(self, at: Vec2) -> F32 {
  (at.y - @center.y) * @along.x - (at.x - @center.x) * @along.y
}

// Where along the screen a place is nearest to, in meters from its middle.
pub fn Screen.grip_near(self, at: Vec2) -> F32 {
  clamp(@distance_along(at), -half_length, half_length)
}

pub fn Screen.point(self, grip: F32) -> Vec2 { @center + @along * grip }

// The way from the nearest part of the screen to this place.
pub fn Screen.offset_of(self, at: Vec2) -> Vec2 { at - @point(@grip_near(at)) }

// How far it is from another screen, at whichever end is farther.
pub fn Screen.distance_to(self, other: Screen) -> F32 {
  max(
    distance(@point(half_length), other.point(half_length)),
    distance(@point(-half_length), other.point(-half_length)),
  )
}

// Pulls one point of the screen toward a place, by at most `reach`. Held by the middle it slides,
// and held toward an end it swings around to trail behind the hand.
pub fn Screen.pull(edit self, grip: F32, toward: Vec2, reach: F32) {
  move = limit(toward - @point(grip), reach)
  held = @point(grip) + move
  leverage = saturate(grip.abs() / half_length * 1.5 - 0.5) * sign(grip)
  @along = @along.rotate(direction(@along.cross(move) * leverage / (half_length * 1.5)))
    .normalize_or_zero()
  @center = held - @along * grip
  for end in [@point(half_length), @point(-half_length)] { @center += keep_inside(end, 0.2) - end }
}

// The share of a sound that gets past all the screens between two places.
pub fn muffling(screens: [Screen], from: Vec2, to: Vec2) -> F32 {
  var share: F32 = 1
  for screen in screens {
    if screen.blocks(from, to) { share *= leak }
  }

  share
}
