// Talk made visible: a glow in the heart of each ring, and ripples that spread from its speaker.
import gpu
import graphics { RenderPass }
import shading {
  Quad, Rgb, Rgba, Vec2, black, exp, fract, mix, random, sin, smoothstep, sqrt, white,
}
import ../party/easing { ease }
import ../party/party { Party }
import ../party/room
import ../party/screen { Screen, muffling, screen_count }
import ../party/talk { loudest_voice }
import ../party/toast { toast_power }
import ../rules/ids { CircleId, StoryId }
import ./light { Shot }
import ./palette

// `presence` goes from 0 to 1 as someone starts to speak, and back as they stop.
pub data Glow {
  center: Vec2 = Vec2.zero(),
  radius: F32 = 0,
  mouth: Vec2 = Vec2.zero(),
  color: Rgb = black,
  power: F32 = 0,
  presence: F32 = 0,
  phase: F32 = 0,
}

pub fn Glow.follow(edit self, party: Party, id: CircleId, spotlit: StoryId?, seconds: F32) {
  ring = party.rings[id]
  speaker = party.circles.all[id].speaker
  @presence = mix(@presence, if speaker is none { 0 } else { 1 }, ease(seconds, 4))
  if party.circles.size_of(id) == 0 { return }

  (@center, @radius, @phase) = (ring.center, ring.radius, random(id))
  is_dimmed = spotlit is not none and spotlit != ring.story
  @color = @color.mix(
    if is_dimmed { palette.dimmed } else { palette.color_of(ring.story) },
    ease(seconds, 8),
  )
  @power = mix(@power, ring.power, ease(seconds, 4))
  if speaker is some(guest) { @mouth = party.guests[guest].at }
}

// The ripples of a louder voice travel farther.
fn Glow.reach(self) -> F32 { 1 + 2.3 * sqrt(@power) }

fn Glow.quad(self) -> Quad { Quad.square(@mouth, @reach() + 0.3) }

fn Glow.light_at(self, at: Vec2, screens: [Screen], shot: Shot) -> Rgba {
  syllable = 0.85 + 0.15 * sin(shot.time * 9 + @phase * 50) * sin(shot.time * 3.7 + @phase * 20)
  from_center = (at - @center).length() / (@radius + 0.1)
  heart = exp(-from_center * from_center * 4.5) * syllable
  pool =
    exp(-from_center * 1.1) * 0.14 * smoothstep(@reach(), @reach() * 0.5, (at - @mouth).length())
  light = @color * (heart + pool + @ripples_at(at, shot))
    + white * (heart.powi(5) * max(@color.r, @color.g) * 0.4)
  light.with_alpha(
    @presence * shot.talk_opacity() * muffling(screens, @mouth, at) * shot.cover(-room.inset(at))
  )
}

// A raised voice makes jagged ripples. A toast is louder still, but it rings out clearly.
fn Glow.ripples_at(self, at: Vec2, shot: Shot) -> F32 {
  offset = at - @mouth
  shout = smoothstep(2, loudest_voice, @power) * smoothstep(toast_power / 2, loudest_voice, @power)
  distance = offset.length() + sin(offset.y.atan2(offset.x) * 22) * shout * 0.025 * offset.length()
  wavelength: F32 = 1.1
  to_crest = (fract(distance / wavelength - shot.time * 0.9 + @phase) - 0.5) * wavelength
  crest = shot.line(to_crest, 0.05) + smoothstep(-0.5, 0, to_crest) * shot.cover(to_crest) * 0.16
  crest * smoothstep(@reach(), @reach() * 0.2, distance) * (0.2 + shout * 0.15)
}

pub fn draw(
  edit pass: RenderPass,
  glows: gpu.Buffer<Glow>,
  screens: [Screen; screen_count],
  shot: Shot,
) {
  pass.draw_quads(
    glows,
    :add,
    glow => glow.quad(),
    (pixel, glow) => glow.light_at(pixel.position_2d(), screens, shot),
  )
}
