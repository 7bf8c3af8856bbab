// The line from each guest who has asked for shelter to their bore. It turns gold while a screen
// cuts it.
import gpu
import graphics { RenderPass }
import shading { Quad, Rgb, Rgba, Vec2, srgb }
import ../party/granting { is_sheltered }
import ../party/party { Party }
import ./light { Shot, gold, to_segment }

const rose = srgb(0xff8fa0)

// The line ends in a loop around the bore's head.
const loop_radius: F32 = 0.45

data Line { asker: Vec2, bore: Vec2, color: Rgb }

fn of(party: Party) -> List<Line> {
  party.favors.open.filter_map(favor => {
    :shelter(bore) = favor.wish else return none
    Line {
      asker: party.guests[try favor.asker.find(party)].at,
      bore: party.guests[try bore.find(party)].at,
      color: if is_sheltered(party, favor) { gold * 1.4 } else { rose },
    }
  })
}

// It has a dark ground, so that it shows over gowns and in any lens.
fn Line.color_at(self, at: Vec2, shot: Shot) -> Rgba {
  (to_line, _) = to_segment(at, @asker, @bore)
  outside = (at - @bore).length() - loop_radius
  gap = if outside < 0 { -outside } else { min(to_line, outside) }
  line = shot.line(gap, 0.16)
  ground = shot.line(gap, 0.38) * 0.75
  (@color * line).with_alpha(line + ground * (1 - line))
}

pub fn draw(edit pass: RenderPass, party: Party, shot: Shot) {
  pass.draw_quads(
    gpu.Buffer.of(of(party)),
    :premultiplied,
    line => Quad.stroke(line.asker, line.bore, loop_radius + 0.3),
    (pixel, line) => line.color_at(pixel.position_2d(), shot),
  )
}
