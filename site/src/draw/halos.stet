// A turning ring of light that picks one guest out of the crowd.
import gpu
import graphics { RenderPass }
import shading { Quad, Rgb, Rgba, Vec2, cos, exp, saturate, smoothstep }
import ../party/guest { Guest }
import ../party/party { Party }
import ./light { Shot }
import ./palette

// A newcomer is pointed out for this many seconds.
const fanfare = 25.0

data Halo { center: Vec2, color: Rgb, radius: F32 }

fn around(guest: Guest, color: Rgb, radius: F32) -> Halo {
  Halo { center: guest.at - guest.facing * 0.5, color, radius }
}

fn of(party: Party) -> List<Halo> {
  (newcomer, story) = party.doors.newcomer else return []
  age = party.doors.age_of(story, party.time)
  if age > fanfare { return [] }
  color = palette.color_of(story) * saturate(F32(fanfare - age) / 5)
  [around(party.guests[newcomer], color, 1.3 + exp(F32(age) * -1.5) * 5)]
}

fn Halo.quad(self) -> Quad { Quad.square(@center, @radius + 1) }

fn Halo.light_at(self, at: Vec2, shot: Shot) -> Rgba {
  offset = at - @center
  outside = offset.length() - @radius
  rays = smoothstep(0.5, 1, cos(offset.y.atan2(offset.x) * 14 - shot.time * 3))
  corona = shot.cover(-outside) * smoothstep(0.7, 0, outside) * (0.1 + rays * 0.45)
  @color.with_alpha(shot.line(outside, 0.07) + corona)
}

pub fn draw(edit pass: RenderPass, party: Party, shot: Shot) {
  pass.draw_quads(
    gpu.Buffer.of(of(party)),
    :add,
    halo => halo.quad(),
    (pixel, halo) => halo.light_at(pixel.position_2d(), shot),
  )
}
