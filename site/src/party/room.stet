// The ballroom. Places are in meters from its middle, with x to the right and y down.
import shading { Vec2, clamp, vec2 }

pub const half_size = vec2(29, 20)

// A guest goes out once they're nearer to a door than this, with no screen between.
pub const door_reach: F32 = 1

// The nearest place that's at least `margin` from every wall.
pub fn keep_inside(at: Vec2, margin: F32) -> Vec2 {
  (x, y) = (half_size.x - margin, half_size.y - margin)
  vec2(clamp(at.x, -x, x), clamp(at.y, -y, y))
}

// The distance to the nearest wall, which is negative outside the room.
pub fn inset(at: Vec2) -> F32 { min(half_size.x - at.x.abs(), half_size.y - at.y.abs()) }

pub fn distance(a: Vec2, b: Vec2) -> F32 { (a - b).length() }

// The same vector, shortened if it's longer than `most`.
pub fn limit(vector: Vec2, most: F32) -> Vec2 { vector * (most / max(vector.length(), most)) }
