// The ballroom itself: a carpet, the parquet around it, and the walls.
import shading { Rgb, Vec2, exp, floor, fract, noise, random, smoothstep, srgb, vec2 }
import ../party/room
import ./light { Shot, gold, lamplight, tile, wedge }

pub const wool = srgb(0x1c1733)
const pale_wool = srgb(0x2a2248)
const border_wool = srgb(0x3f1428)
const oak = srgb(0x4a2c1c)
const plaster = srgb(0x7d6f66)
const hall_light = srgb(0xffc878)
pub const darkness = srgb(0x0b0912)

// These are measured in from the walls.
const carpet_edge: F32 = 1
const border_edge: F32 = 2.3
const wall_thickness: F32 = 0.5

const door_half_width: F32 = 1.5

pub fn color_at(at: Vec2, shot: Shot) -> Rgb {
  gaps = room.half_size - at.abs()
  inset = min(gaps.x, gaps.y)
  along_wall = if gaps.x < gaps.y { at.y } else { at.x }
  if inset < 0 { return wall(vec2(along_wall, inset), shot) }

  // There's a door in the middle of each wall, and light from the hall spills through it.
  spill =
    smoothstep(0.5, -0.5, along_wall.abs() - door_half_width - inset * 0.35) * exp(-inset * 0.4)

  color = if inset < carpet_edge {
    parquet(vec2(along_wall, inset), shot)
  } else if inset < border_edge {
    border(vec2(along_wall, inset - (carpet_edge + border_edge) / 2), shot)
  } else {
    damask(at, shot)
  }

  piping = shot.line(inset - carpet_edge, 0.1) + shot.line(inset - border_edge, 0.06)
  color.mix(gold * 0.3, piping) * lamplight(at) * (0.4 + 0.6 * smoothstep(0, 0.8, inset))
    + hall_light * hall_light * (spill * spill * 0.4)
}

// A lattice with a small flower in each diamond, which is kept faint so that the guests stand out.
fn damask(at: Vec2, shot: Shot) -> Rgb {
  offset = tile(vec2(at.x + at.y, at.x - at.y) * 0.7071, vec2(1.7, 1.7))
  lattice = shot.line(0.85 - offset.max_abs_component(), 0.04)
  flower = shot.cover(((wedge(offset, 4) - vec2(0.2, 0)) * vec2(1, 1.8)).length() - 0.16)
  wool.mix(pale_wool, max(lattice, flower) * 0.7) * (0.88 + noise(at * 14) * 0.24)
}

// `at` runs along the border and across it, from its middle.
fn border(at: Vec2, shot: Shot) -> Rgb {
  vine = shot.line(at.y.abs() - (at.x * 2.618).sin().abs() * 0.42, 0.05)
  bead = shot.cover(tile(at + vec2(0.6, 0), vec2(1.2, 9)).length() - 0.11)
  border_wool.mix(gold * 0.2, max(vine, bead))
}

fn parquet(at: Vec2, shot: Shot) -> Rgb {
  chevron = (at.x + (at.y - carpet_edge / 2).abs()) * 3
  seam = shot.line((fract(chevron + 0.5) - 0.5) / 3, 0.025)
  oak * (0.7 + random(floor(chevron).to_int_clamped()) * 0.6) * (1 - seam * 0.6)
}

fn wall(at: Vec2, shot: Shot) -> Rgb {
  molding = shot.line(at.y + 0.06, 0.08) + shot.line(at.y + wall_thickness - 0.06, 0.05)
  stone = (plaster * 0.3).mix(gold * 0.45, molding)
  doorway = darkness.mix(hall_light * 0.7, smoothstep(-1, -0.1, at.y).powi(2))
  jamb = shot.cover(vec2(at.x.abs() - door_half_width, at.y + 0.28).length() - 0.28)
  darkness
    .mix(stone, shot.cover(-at.y - wall_thickness))
    .mix(doorway, shot.cover(at.x.abs() - door_half_width))
    .mix(gold * 0.5, jamb)
}
