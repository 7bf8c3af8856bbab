// A glass of champagne where the viewer tapped, and the hush that spreads from it.
import gpu
import graphics { RenderPass }
import shading { Quad, Rgba, Vec2, direction, exp, fract, random, smoothstep, srgb, vec2, white }
import ../party/party { Party }
import ../party/room
import ../party/toast { Toast, hush_end, hush_radius, hush_speed }
import ./light { Shot, shadow_slant }

pub const moonlight = srgb(0x8fb0ff)
const champagne = srgb(0xf2cf6b)
const rim_radius: F32 = 0.55

// By this age the chimes have run out, and the hush has its full reach.
const settled_age: F32 = 2

// `boundary` is how brightly the edge of the hush is marked.
data Glass { at: Vec2, age: F32, boundary: F32 = 0 }

// The glass stands a little to one side of the tap, so that it doesn't hide whoever gives the
// toast.
const aside = vec2(0.9, -0.9)

fn of(toast: Toast?, is_paused: Bool) -> List<Glass> {
  current = toast else return []
  if is_paused {
    return [Glass { at: current.at, age: settled_age, boundary: 1 }]
  }

  [Glass { at: current.at, age: current.age }]
}

fn Glass.presence(self) -> F32 {
  smoothstep(0, 0.12, @age) * smoothstep(hush_end, hush_end - 1.2, @age)
}

fn Glass.hush_quad(self) -> Quad { Quad.square(@at, hush_radius + 0.5) }

// Three chimes run out to the edge of the hush, and leave a pale light on the floor inside it.
fn Glass.hush_at(self, at: Vec2, shot: Shot) -> Rgba {
  distance = (at - @at).length()
  var glow = shot.line(distance - hush_radius, 0.16) * @boundary
  for chime in 0..3 {
    front = min((@age - F32(chime) * 0.22) * hush_speed, hush_radius)
    wake = exp(min(distance - front, 0) * 1.2) * shot.cover(distance - front)
    glow += (shot.line(distance - front, 0.07) + wake * 0.12) * (1.1 - front / hush_radius)
  }

  still = shot.cover(distance - min(@age * hush_speed, hush_radius))
  pool = still * (0.012 + exp(-distance / 4.5) * 0.16)
  moonlight.with_alpha((glow + pool) * @presence() * shot.cover(-room.inset(at)))
}

fn Glass.quad(self) -> Quad { Quad.square(@at + aside, rim_radius * 2) }

fn Glass.color_at(self, at: Vec2, shot: Shot) -> Rgba {
  offset = at - @at - aside
  shiver = (@age * 50).sin() * exp(-@age * 3) * 0.05
  edge = offset.length() - rim_radius - shiver
  shadow = smoothstep(0.3, -0.2, (offset - shadow_slant).length() - rim_radius) * 0.5
  var sparkle = shot.line(edge + 0.02, 0.05) + shot.line(offset.length() - 0.14, 0.02) * 0.4
  for bubble in 0..9 {
    risen = fract(@age * 0.5 + random(bubble))
    place = direction(F32(bubble) * 2.4) * (risen * rim_radius * 0.75)
    sparkle += shot.cover((offset - place).length() - 0.035 * risen)
  }

  wine = (moonlight * 0.3).mix(champagne * (1.1 - offset.length()), shot.cover(edge + 0.11))
  body = shot.cover(edge)
  (wine.mix(white, min(sparkle, 1)) * body).with_alpha(body + shadow * (1 - body)) * @presence()
}

pub fn draw_hush(edit pass: RenderPass, party: Party, is_paused: Bool, shot: Shot) {
  pass.draw_quads(
    gpu.Buffer.of(of(party.toast, is_paused)),
    :add,
    glass => glass.hush_quad(),
    (pixel, glass) => glass.hush_at(pixel.position_2d(), shot),
  )
}

pub fn draw(edit pass: RenderPass, party: Party, is_paused: Bool, shot: Shot) {
  pass.draw_quads(
    gpu.Buffer.of(of(party.toast, is_paused)),
    :premultiplied,
    glass => glass.quad(),
    (pixel, glass) => glass.color_at(pixel.position_2d(), shot),
  )
}
