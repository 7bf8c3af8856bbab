// The guests. From the ceiling, each is a head with a gown spread out behind it like a petal.
import shading {
  Quad, Rgb, Rgba, Vec2, black, cos, random, saturate, sin, smoothstep, srgb, vec2, white,
}
import ../party/party { Party }
import ../party/ring { petal_length }
import ../rules/ids { GuestId, guest_count }
import ./light { Shot, lamplight, shadow_slant }
import ./palette

const half_width: F32 = 0.4
const head_radius: F32 = 0.15

const hair_colors: List<Rgb> =
  [0x2b1a14, 0x5a3220, 0x17141a, 0xb98a4a, 0x8a3c1e, 0xb9b4b0].map(hex => srgb(u32(hex)))

// `back` points from the head to the hem.
pub data Petal { at: Vec2, back: Vec2, color: Rgb, hair: Rgb, size: F32, sway: F32 }

pub fn of(party: Party) -> List<Petal> { List.filled_by(guest_count, id => petal_of(party, id)) }

fn petal_of(party: Party, id: GuestId) -> Petal {
  guest = party.guests[id]
  swing = F32((party.time * (2.0 + F64(random(id))) + F64(id)).sin())
  Petal {
    at: guest.at,
    back: -guest.facing,
    color: palette.color_of(guest.wearing),
    hair: hair_colors[id * 7 % hair_colors.size],
    size: 0.94 + random(id + 999) * 0.12,
    sway: swing * (0.025 + guest.velocity.length() * 0.08),
  }
}

pub fn Petal.quad(self) -> Quad {
  Quad {
    center: @at + @back * (0.55 * @size),
    across: @back * (1.15 * @size),
    down: @back.perpendicular() * (0.85 * @size),
  }
}

// The petal's own coordinates: x runs from the head to the hem, and y across the swaying gown.
fn Petal.local(self, at: Vec2) -> Vec2 {
  offset = (at - @at) / @size
  along = offset.dot(@back)
  vec2(along, offset.cross(@back) - @sway * along * along)
}

// How wide the gown is, as `along` goes from 0 at the shoulders to 1 at the hem.
fn gown_width(along: F32) -> F32 {
  t = saturate(along)
  half_width * (0.36 + 1.25 * t) * max(1 - t * t * t, 0).pow(0.75) * 1.2
}

// Roughly the distance to the gown's outline, which is negative inside it.
fn gown_distance(local: Vec2) -> F32 {
  if local.x < 0 { return local.length() - gown_width(0) }
  along = local.x / petal_length
  slope = (gown_width(along + 0.02) - gown_width(along - 0.02)) / (0.04 * petal_length)
  max((local.y.abs() - gown_width(along)) / vec2(1, slope).length(), local.x - petal_length)
}

pub fn Petal.color_at(self, at: Vec2, shot: Shot) -> Rgba? {
  local = @local(at)
  shadow = smoothstep(0.16, -0.1, gown_distance(@local(at - shadow_slant * 0.7))) * 0.55
  gown = shot.cover(gown_distance(local) * @size)
  if gown == 0 {
    return if shadow == 0 { none } else { black.with_alpha(shadow) }
  }

  head = shot.cover(local.length() - head_radius)
  shine = smoothstep(head_radius, 0, (at - @at + shadow_slant * 0.3).length())
  color = @silk(local, shot).mix(@hair * (0.7 + shine * 1.3), head)
  lit = color * lamplight(@at).mix(white, 0.7)
  (lit * gown).with_alpha(gown + shadow * (1 - gown))
}

// The silk is palest at the shoulders and richest at the hem, with pleats that fan out between.
fn Petal.silk(self, local: Vec2, shot: Shot) -> Rgb {
  along = saturate(local.x / petal_length)
  across = local.y / max(gown_width(along), 0.02)
  pleats = cos(across * 9) * smoothstep(0.1, 0.5, along) * smoothstep(0.07, 0.02, shot.pixel)
  fullness = 1 - across * across * 0.4 + pleats * 0.1
  trim = shot.line(gown_distance(local) + 0.02, 0.025)
  dyed = @color.mix(white, smoothstep(0.45, 0, along) * 0.45) * (1.05 - along * 0.35)
  (dyed * fullness).mix(@color.mix(white, 0.4), trim * 0.7)
}
