// The rosettes in the carpet, worked in dark wool and gold thread so that they stay underfoot.
import gpu
import graphics { RenderPass }
import math { tau }
import shading {
  Quad, Rgb, Rgba, Vec2, direction, mix, saturate, sin, smoothstep, transparent, vec2, white,
}
import ../party/carpet { Rosette, full_radius, tier_count }
import ../party/party { Party }
import ../party/room
import ./floor
import ./light { Shot, gold, lamplight, wedge }
import ./palette

// Outside their own lens, rosettes show only this much, so that they aren't taken for guests.
const sunken: F32 = 0.35

data Embroidery { center: Vec2, points: F32, growth: F32, wools: [Rgb; tier_count] }

fn of(rosette: Rosette) -> Embroidery {
  var wools = [gold; tier_count]
  for tier, story in rosette.tiers { wools[tier] = palette.color_of(story) }
  points = F32(rosette.points.clamp(5, 9))
  Embroidery { center: rosette.center, points, growth: rosette.growth, wools }
}

fn Embroidery.quad(self) -> Quad { Quad.square(@center, full_radius * min(@growth + 0.3, 1.05)) }

// The tiers are laid from the outermost in, and each grows out from under the one inside it.
fn Embroidery.color_at(self, at: Vec2, shot: Shot) -> Rgba {
  var color = transparent
  for tier in reverse 0..tier_count {
    layer = @tier_at(at - @center, F32(tier), @wools[tier], shot)
    color = layer + color * (1 - layer.a)
  }

  stitches = 1 + sin(at.x * 70) * sin(at.y * 70) * 0.35 * smoothstep(0.035, 0.015, shot.pixel)

  // The lens lights the wool in white, so that its colors can be matched with the stories.
  light = lamplight(at).mix(white, shot.carpet_lens)
  strength = mix(sunken, 1, shot.carpet_lens) * shot.cover(1 - room.inset(at))
  (color.rgb() * light * stitches).with_alpha(color.a) * strength
}

// One ring of pointed leaves, each with a bead. The color is premultiplied.
fn Embroidery.tier_at(self, offset: Vec2, tier: F32, wool: Rgb, shot: Shot) -> Rgba {
  grown = saturate(@growth * F32(tier_count) - tier)
  radius = full_radius * (tier + 0.6 + grown) / (F32(tier_count) + 0.6)
  leaves = @points * (if tier < 1.5 { 1 } else { 2 })
  leaf = wedge(offset.rotate(direction(@center.x + tier * tau / leaves / 2)), leaves)

  across = leaf.y.abs() / max(leaf.x, 0.01) * leaves / (tau / 2)
  edge = leaf.length() - radius + (across * 0.35 + across * across * 0.65) * 0.45
  body = shot.cover(edge)
  bead = shot.cover((leaf - vec2(radius - 0.3, 0)).length() - 0.065)
  thread = saturate(shot.line(edge + 0.02, 0.04) + bead)
  dyed =
    wool * (0.012 + smoothstep(-0.6, 0, edge) * 0.06) + floor.wool * (0.8 - shot.carpet_lens * 0.8)
  color = dyed.mix(gold.mix(wool, 0.6) * 0.3, thread) * (1 + shot.carpet_lens * 1.8)
  color.opaque() * (body * smoothstep(0, 0.5, grown) * 0.9)
}

pub fn draw(edit pass: RenderPass, party: Party, shot: Shot) {
  pass.draw_quads(
    gpu.Buffer.of(party.carpet.map(of)),
    :premultiplied,
    rosette => rosette.quad(),
    (pixel, rosette) => rosette.color_at(pixel.position_2d(), shot),
  )
}
