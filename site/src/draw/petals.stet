// The guests. From the ceiling, each is a head with a gown spread out behind it like a petal.
import gpu
import graphics { RenderPass }
import shading {
  Quad, Rgb, Rgba, Vec2, black, cos, mix, random, saturate, smoothstep, srgb, vec2, white,
}
import ../party/doors
import ../party/easing { ease }
import ../party/party { Party }
import ../party/ring { petal_length }
import ../rules/ids { GuestId, StoryId }
import ../rules/stories { parts_per_story }
import ./light { Shot, lamplight, shadow_slant }
import ./palette

const half_width: F32 = 0.4
const head_radius: F32 = 0.15

// The host chooses a toast by color, so a story that's only partly heard soaks no deeper than this.
const deepest_tint: F32 = 0.4

// Easing never quite reaches its goal, so a new color aims beyond the hem, which is at 1. It then
// gets there in about a third of a second.
const past_the_hem: F32 = 1.2

const hair_hexes: [u32; 6] = [0x3a241a, 0x6a3c24, 0x221d28, 0xc99a54, 0x9a4420, 0xc4bfba]

pub data Petal {
  at: Vec2 = Vec2.zero(),
  // This points from the head to the hem.
  back: Vec2 = vec2(1, 0),
  size: F32 = 1,
  sway: F32 = 0,
  hair: Rgb,
  color: Rgb,
  // A new story's color soaks down the gown, as `soaked` goes from 0 to 1.
  dye: Rgb = black,
  soaked: F32 = 0,
  // These run from 0 to 1. A speaker's petal opens, one that can't hear furls, and one that has
  // just learned a story flushes.
  open: F32 = 0,
  furl: F32 = 0,
  flush: F32 = 0,
  // While a story is picked out, this color takes the place of the others.
  spotlit_color: Rgb = black,
  spotlight: F32 = 0,
}

pub fn Petal.new(party: Party, id: GuestId) -> Petal {
  hair = srgb(hair_hexes[(random(id) * 6).to_int_clamped(0, 5)])
  Petal { hair, color: palette.color_of(party.guests[id].wearing) }
}

// The party changes in beats, and a petal eases after it.
pub fn Petal.follow(edit self, party: Party, id: GuestId, spotlit: StoryId?, seconds: F32) {
  guest = party.guests[id]
  (@at, @back) = (guest.at, -guest.facing)
  @open = mix(@open, if party.circles.is_speaking(id) { 1 } else { 0 }, ease(seconds, 4))
  @furl = mix(@furl, smoothstep(0.15, 0.7, guest.wants.quiet), ease(seconds, 3))
  @flush *= 1 - ease(seconds, 1.5)
  @size = 0.94 + random(id + 999) * 0.12 + @open * 0.2 + @flush * 0.12

  // A guest dwindles into a doorway, and the newcomer grows out of it.
  for door in doors.places {
    @size *= 0.02 + 0.98 * smoothstep(0.9, 1.9, (guest.at - door).length())
  }

  swing = F32((party.time * (3.0 + F64(random(id))) + F64(id)).sin())
  @sway = swing * (0.02 + @open * 0.04 + guest.velocity.length() * 0.08)
  @soak(party, id, seconds)
  @spotlight = mix(@spotlight, if spotlit is none { 0 } else { 1 }, ease(seconds, 9))
  if spotlit is some(story) {
    @spotlit_color = if party.lore.knows(id, story) {
      palette.color_of(story)
    } else {
      palette.dimmed
    }
  }
}

fn Petal.soak(edit self, party: Party, id: GuestId, seconds: F32) {
  guest = party.guests[id]
  worn = palette.color_of(guest.wearing)
  var goal: F32 = 0
  if @color != worn {
    (@dye, goal) = (worn, past_the_hem)
  } else if guest.learning is some(story) {
    @dye = palette.color_of(story)
    goal = deepest_tint * F32(party.lore.parts_heard(id, story)) / F32(parts_per_story)
  }

  @soaked = mix(@soaked, goal, ease(seconds, 5))
  if @soaked >= 1 { (@color, @soaked, @flush) = (worn, 0, 1) }
}

fn Petal.quad(self) -> Quad {
  Quad {
    center: @at + @back * (0.55 * @size),
    across: @back * (1.15 * @size),
    down: @back.perpendicular() * (0.85 * @size),
  }
}

// The petal's own coordinates: x runs from the head to the hem, and y across the swaying gown.
fn Petal.local(self, at: Vec2) -> Vec2 {
  offset = (at - @at) / @size
  along = offset.dot(@back)
  vec2(
    along,
    (offset.cross(@back) - @sway * along * along) * (1 + @furl * 0.9 * saturate(along * 2)),
  )
}

// How wide the gown is, as `along` goes from 0 at the shoulders to 1 at the hem.
fn gown_width(along: F32) -> F32 {
  t = saturate(along)
  half_width * (0.36 + 1.25 * t) * max(1 - t * t * t, 0).pow(0.75) * 1.2
}

// Roughly the distance to the gown's outline, which is negative inside it.
fn gown_distance(local: Vec2) -> F32 {
  if local.x < 0 { return local.length() - gown_width(0) }
  along = local.x / petal_length
  slope = (gown_width(along + 0.02) - gown_width(along - 0.02)) / (0.04 * petal_length)
  max((local.y.abs() - gown_width(along)) / vec2(1, slope).length(), local.x - petal_length)
}

fn Petal.color_at(self, at: Vec2, shot: Shot) -> Rgba? {
  local = @local(at)
  shadow = smoothstep(0.16, -0.1, gown_distance(@local(at - shadow_slant * 0.7))) * 0.55
  gown = shot.cover(gown_distance(local) * @size)
  if gown == 0 {
    return if shadow == 0 { none } else { black.with_alpha(shadow * shot.crowd_opacity()) }
  }

  head = shot.cover(local.length() - head_radius)
  shine = smoothstep(head_radius, 0, (at - @at + shadow_slant * 0.3).length())
  color = @silk(local, shot).mix(@hair * (0.7 + shine * 1.3), head)
  lit = color * lamplight(@at).mix(white, 0.7)
  (lit * gown).with_alpha(gown + shadow * (1 - gown)) * shot.crowd_opacity()
}

// The silk is palest at the shoulders and richest at the hem, with pleats that fan out between.
fn Petal.silk(self, local: Vec2, shot: Shot) -> Rgb {
  along = saturate(local.x / petal_length)
  across = local.y / max(gown_width(along), 0.02)
  pleats = cos(across * 9) * smoothstep(0.1, 0.5, along) * smoothstep(0.07, 0.02, shot.pixel)
  fullness = 1 - across * across * 0.4 + pleats * 0.1
  trim = shot.line(gown_distance(local) + 0.02, 0.025 + @open * 0.03)
  tide = @soaked * 1.2 - 0.1 - across * across * 0.08 + pleats * 0.015
  color = @color.mix(@dye, smoothstep(0.05, -0.05, along - tide)).mix(@spotlit_color, @spotlight)
  highlight = white * max(color.r, max(color.g, color.b))
  pallor = smoothstep(0.45, 0, along) * (0.3 + @open * 0.4) + @flush * 0.45
  body = color.mix(highlight, pallor) * (0.95 - along * 0.3 + @open * 0.3 - @furl * 0.4)
  (body * fullness).mix(color.mix(highlight, 0.3 + @open * 0.7), trim * (0.6 + @open * 0.4))
}

pub fn draw(edit pass: RenderPass, petals: [Petal], shot: Shot) {
  pass.draw_quads(
    gpu.Buffer.of(petals),
    :premultiplied,
    petal => petal.quad(),
    (pixel, petal) => petal.color_at(pixel.position_2d(), shot),
  )
}
