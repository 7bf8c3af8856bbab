// The gold stars in the carpet, one for each favor that was granted.
import gpu
import graphics { RenderPass }
import shading { Quad, Rgba, Vec2, direction, mix, sin, smoothstep, vec2 }
import ../party/carpet { Star }
import ../party/party { Party }
import ../party/room
import ./light { Shot, gold, wedge }

// A star's points reach out from under the gowns of the circle that stands on it.
const radius: F32 = 3.2

// This is at right angles to the side of a point.
const outward = direction(1.2)

// Each of the five points has a bright side and a shaded one, and a border of thread.
fn color_at(star: Star, at: Vec2, shot: Shot) -> Rgba {
  point = wedge((at - star.center).perpendicular(), 5)
  edge = (vec2(point.x, point.y.abs()) - vec2(radius, 0)).dot(outward)
  stitches = 1 + sin(at.x * 70) * sin(at.y * 70) * 0.35 * smoothstep(0.035, 0.015, shot.pixel)
  wool = mix(0.16, 0.32, shot.cover(point.y)) * (1 + shot.carpet_lens)
  color = gold * (mix(wool, 0.95, shot.line(edge + 0.05, 0.1)) * stitches)
  color.opaque() * (shot.cover(edge) * star.luster * shot.cover(1 - room.inset(at)))
}

pub fn draw(edit pass: RenderPass, party: Party, shot: Shot) {
  pass.draw_quads(
    gpu.Buffer.of(party.stars),
    :premultiplied,
    star => Quad.square(star.center, radius + 0.1),
    (pixel, star) => color_at(star, pixel.position_2d(), shot),
  )
}
