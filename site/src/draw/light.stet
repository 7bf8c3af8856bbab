// What every shader shares: the light in the room, and a few shapes.
import math { tau }
import shading { Rgb, Vec2, exp, modulo, rgb, saturate, srgb, vec2 }

pub const gold = srgb(0xd9a94e)
pub const ivory = srgb(0xefe6d5)

// Shadows fall this way, by this much for each meter of height.
pub const shadow_slant = vec2(0.1, 0.16)

// The chandeliers hang this far apart.
pub const chandelier_spacing = vec2(18, 18)

// `pixel` is the width of one of the picture's pixels, in meters. The lenses run from 0 to 1.
pub data Shot { pixel: F32, time: F32, noise_lens: F32, carpet_lens: F32 }

// The guests fade to ghosts when the viewer looks at the carpet.
pub fn Shot.crowd_opacity(self) -> F32 { 1 - @carpet_lens * 0.96 }

// Their talk is hidden by either lens.
pub fn Shot.talk_opacity(self) -> F32 { 1 - max(@carpet_lens, @noise_lens) }

// How much of a pixel a shape covers, given the distance to its outline, which is negative inside.
pub fn Shot.cover(self, distance: F32) -> F32 { saturate(0.5 - distance / @pixel) }

// The same for a line of this width. One that's thinner than a pixel grows faint.
pub fn Shot.line(self, distance: F32, width: F32) -> F32 {
  @cover(distance.abs() - max(width, @pixel) / 2) * min(width / @pixel, 1)
}

// The room is lit by warm pools under the chandeliers, and is blue in between.
pub fn lamplight(at: Vec2) -> Rgb {
  offset = tile(at + vec2(0, chandelier_spacing.y / 2), chandelier_spacing)
  rgb(0.5, 0.52, 0.72) + rgb(0.85, 0.6, 0.25) * exp(-offset.length_squared() / 34)
}

// The offset from the nearest point of a grid that has a point at the origin.
pub fn tile(at: Vec2, spacing: Vec2) -> Vec2 {
  shifted = at + spacing / 2
  vec2(modulo(shifted.x, spacing.x), modulo(shifted.y, spacing.y)) - spacing / 2
}

// Cuts the plane into equal wedges, and turns the one that `at` is in to lie along the x axis.
pub fn wedge(at: Vec2, count: F32) -> Vec2 {
  angle = modulo(at.y.atan2(at.x) + tau / count / 2, tau / count) - tau / count / 2
  shading.direction(angle) * at.length()
}

// The distance to a line segment, and how far along it the nearest point is, from 0 to 1.
pub fn to_segment(at: Vec2, from: Vec2, to: Vec2) -> (F32, F32) {
  along = saturate((at - from).dot(to - from) / max((to - from).length_squared(), 1e-6))
  ((at - from.mix(to, along)).length(), along)
}
