// The folding screens. The ceiling sees a zigzag of lacquered panels, with one painted face aslant.
import gpu
import graphics { RenderPass }
import shading { Quad, Rgb, Rgba, Vec2, black, floor, fract, smoothstep, srgb, vec2, white }
import ../party/party { Party }
import ../party/room
import ../party/screen { Screen, half_length }
import ./light { Shot, gold, lamplight, shadow_slant, tile, wedge }

const panel_width: F32 = 0.875
const face_height: F32 = 0.62
const paper = srgb(0xf0dfb8)
const blossom = srgb(0xb8323c)

fn quad(screen: Screen) -> Quad {
  Quad {
    center: screen.center,
    across: screen.along * (half_length + 1),
    down: screen.along.perpendicular() * 1.5,
  }
}

// x runs along the screen, and y is measured across it from the zigzag of its folds.
fn local(screen: Screen, at: Vec2) -> Vec2 {
  offset = at - screen.center
  along = offset.dot(screen.along)
  zigzag = (fract(along / panel_width / 2) - 0.5).abs() * 0.7 - 0.175
  vec2(along, offset.cross(screen.along) + zigzag)
}

fn outline(local: Vec2) -> F32 {
  max(local.x.abs() - half_length, local.y.abs() - face_height / 2)
}

fn color_at(screen: Screen, at: Vec2, shot: Shot) -> Rgba {
  here = local(screen, at)
  shadow = smoothstep(0.45, -0.2, outline(local(screen, at - shadow_slant * 2))) * 0.7
  body = shot.cover(outline(here))
  lit = panel(here, shot) * lamplight(at).mix(white, 0.5)
  (lit * body).with_alpha(body + shadow * (1 - body))
}

// Every other panel is turned away from the light.
fn panel(local: Vec2, shot: Shot) -> Rgb {
  on_panel = tile(local + vec2(panel_width / 2, 0), vec2(panel_width, 9))
  is_shaded = fract(floor(local.x / panel_width) / 2) > 0.25
  flower = shot.cover((wedge(on_panel, 5) - vec2(0.085, 0)).length() - 0.055)
  edge = max(on_panel.x.abs() - panel_width / 2, outline(local))
  painted = paper.mix(blossom, flower).mix(gold * 0.55, shot.cover(-edge - 0.07))
  painted.mix(black, shot.line(edge, 0.03) * 0.6) * (if is_shaded { 0.45 } else { 0.85 })
}

// A white line on a dark ground, which shows over gowns and in any lens. It stops at the walls.
fn outline_at(screen: Screen, at: Vec2, shot: Shot) -> Rgba {
  edge = max(outline(local(screen, at)), 0.1 - room.inset(at))
  line = shot.line(edge, 0.12)
  ground = shot.cover(edge - 0.15) * shot.cover(-room.inset(at)) * 0.75
  (white * line).with_alpha(line + ground * (1 - line))
}

pub fn draw(edit pass: RenderPass, party: Party, shot: Shot) {
  pass.draw_quads(
    gpu.Buffer.of(party.screens),
    :premultiplied,
    screen => quad(screen),
    (pixel, screen) => color_at(screen, pixel.position_2d(), shot),
  )
}

pub fn draw_outlines(edit pass: RenderPass, outlines: [Screen], shot: Shot) {
  pass.draw_quads(
    gpu.Buffer.of(outlines),
    :premultiplied,
    screen => quad(screen),
    (pixel, screen) => outline_at(screen, pixel.position_2d(), shot),
  )
}
