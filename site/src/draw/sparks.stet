// Sparks of a story's color, which fly from its teller to each guest who's taking it in.
import gpu
import graphics { RenderPass }
import shading { Quad, Rgb, Rgba, Vec2, exp, fract, random, sin, sqrt, white }
import ../party/party { Party }
import ../party/room { distance }
import ../rules/ids { StoryId }
import ./light { Shot }
import ./palette

pub data Spark { head: Vec2, tail: Vec2, color: Rgb }

pub fn of(party: Party, only: StoryId?, time: F32) -> List<Spark> {
  var sparks = List<Spark>()
  for id, guest in party.guests {
    :news(teller, story) = guest.hearing else continue
    if only is not none and only != story { continue }
    from = party.guests[teller].at
    flight_time = 0.7 * sqrt(distance(from, guest.at) + 0.5)
    progress = fract(time / flight_time + random(id))
    bow = random(id + 500) - 0.5
    sparks.push(Spark {
      head: along_arc(from, guest.at, bow, progress),
      tail: along_arc(from, guest.at, bow, max(progress - 0.16, -0.01)),
      color: palette.color_of(story) * sqrt(max(sin(progress * 3.14), 0)),
    })
  }

  sparks
}

fn along_arc(from: Vec2, to: Vec2, bow: F32, progress: F32) -> Vec2 {
  from.mix(to, progress) + (to - from).perpendicular() * (bow * progress * (1 - progress))
}

fn Spark.quad(self) -> Quad { Quad.stroke(@tail, @head, 0.35) }

fn Spark.light_at(self, at: Vec2, shot: Shot) -> Rgba {
  (gap, along) = light.to_segment(at, @tail, @head)
  trail = shot.line(gap, 0.045) * along
  core = exp(-(at - @head).length_squared() * 110)
  (@color * (trail + core * 1.5) + white * (core * core * @color.g * 0.5)).with_alpha(
    shot.talk_opacity()
  )
}

pub fn draw(edit pass: RenderPass, party: Party, only: StoryId?, shot: Shot) {
  pass.draw_quads(
    gpu.Buffer.of(of(party, only, shot.time)),
    :add,
    spark => spark.quad(),
    (pixel, spark) => spark.light_at(pixel.position_2d(), shot),
  )
}
