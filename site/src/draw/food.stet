// The silver trays, and every snack that's held, whether on a tray or in a hand.
import gpu
import graphics { RenderPass }
import math { tau }
import shading { Quad, Rgb, Rgba, Vec2, cos, direction, fract, smoothstep, sqrt, srgb, vec2, white }
import ../party/guest { Guest }
import ../party/party { Party }
import ../party/room
import ../party/trays { eating_seconds, scent_range, tray_radius }
import ../rules/ids { tray_count }
import ../rules/snacks { snacks_per_tray }
import ./light { Shot, gold, shadow_slant }

const silver = srgb(0xc9d0e0)
const pastry = srgb(0xe0a04a)
const topping_hexes: [u32; 3] = [0xd8203c, 0x5fae3a, 0xfff3d8]

// Turning by this much each time packs snacks evenly on a round tray.
const golden_angle: F32 = 2.39996

// `fullness` runs from 0 to 1.
data Platter { at: Vec2, fullness: F32 }

fn platters(party: Party, is_paused: Bool) -> List<Platter> {
  List.filled_by(tray_count, tray => Platter {
    at: party.trays[tray].shown_at(is_paused),
    fullness: F32(party.snacks.on_tray[tray]) / F32(snacks_per_tray),
  })
}

fn Platter.quad(self) -> Quad { Quad.square(@at, tray_radius + 0.7) }

fn Platter.color_at(self, at: Vec2, shot: Shot) -> Rgba {
  offset = at - @at
  angle = offset.y.atan2(offset.x)
  edge = offset.length() - tray_radius - (cos(angle * 8).abs() - 0.6) * 0.08
  shadow = smoothstep(0.35, -0.15, (offset - shadow_slant * 1.4).length() - tray_radius) * 0.65
  body = shot.cover(edge)
  well = shot.cover(offset.length() - tray_radius * 0.88)
  sheen = silver * (0.6 - well * 0.35 + cos(angle * 2 - 2) * (0.3 - well * 0.2))
  (sheen.mix(gold, shot.line(edge + 0.03, 0.06)) * body).with_alpha(body + shadow * (1 - body))
}

fn Platter.scent_quad(self) -> Quad {
  Quad.square(@at, if @fullness > 0 { scent_range } else { 0 })
}

// Dotted rings close in on a tray that has food, to show how far its pull reaches.
fn Platter.scent_at(self, at: Vec2, shot: Shot) -> Rgba {
  offset = at - @at
  distance = offset.length()
  to_ring = (fract(distance / 3 + shot.time * 0.25) - 0.5) * 3
  between_dots: F32 = tau / 48
  to_dot = (fract(offset.y.atan2(offset.x) / between_dots) - 0.5) * between_dots * distance
  dots = shot.cover(vec2(to_ring, to_dot).length() - 0.07)
  warmth = dots * smoothstep(scent_range, 3, distance) * 0.8 + smoothstep(4, 0, distance) * 0.2
  gold.with_alpha(warmth * sqrt(@fullness) * shot.cover(-room.inset(at)))
}

pub data Snack { at: Vec2, radius: F32, topping: Rgb }

pub fn snacks(party: Party, is_paused: Bool) -> List<Snack> {
  var all = List<Snack>()
  for tray, left in party.snacks.on_tray {
    center = party.trays[tray].shown_at(is_paused)
    for place in 0..left {
      offset = direction(F32(place) * golden_angle) * (sqrt(F32(place) + 0.4) * 0.138)
      all.push(Snack { at: center + offset, radius: 0.11, topping: topping(place) })
    }
  }

  for id, guest in party.guests {
    if party.snacks.in_hand[id] { all.push(in_hand(guest, party.time, topping(id))) }
  }

  all
}

fn topping(number: Size) -> Rgb { srgb(topping_hexes[number % 3]) }

// A snack hops from the tray to a guest's hand, and dwindles there.
fn in_hand(guest: Guest, time: F64, topping: Rgb) -> Snack {
  age = guest.since_snack(time)
  flight = smoothstep(0, 0.7, age)
  hand = guest.at + guest.facing * 0.08 + guest.facing.perpendicular() * 0.27
  radius = 0.18 - 0.1 * age / eating_seconds + flight * (1 - flight) * 0.4
  Snack { at: guest.snack_from.mix(hand, flight), radius, topping }
}

fn Snack.quad(self) -> Quad { Quad.square(@at, @radius * 1.8) }

fn Snack.color_at(self, at: Vec2, shot: Shot) -> Rgba {
  distance = (at - @at).length()
  body = shot.cover(distance - @radius)
  shadow = smoothstep(@radius * 1.6, @radius * 0.8, distance) * 0.5
  gleam = smoothstep(@radius * 0.35, 0, (at - @at + shadow_slant * @radius).length())
  color = pastry.mix(@topping, shot.cover(distance - @radius * 0.6)).mix(white, gleam * 0.5)
  (color * body).with_alpha(body + shadow * (1 - body))
}

pub fn draw(edit pass: RenderPass, party: Party, is_paused: Bool, shot: Shot) {
  silverware = gpu.Buffer.of(platters(party, is_paused))
  pass.draw_quads(
    silverware,
    :add,
    platter => platter.scent_quad(),
    (pixel, platter) => platter.scent_at(pixel.position_2d(), shot),
  )
  pass.draw_quads(
    silverware,
    :premultiplied,
    platter => platter.quad(),
    (pixel, platter) => platter.color_at(pixel.position_2d(), shot),
  )
  pass.draw_quads(
    gpu.Buffer.of(snacks(party, is_paused)),
    :premultiplied,
    snack => snack.quad(),
    (pixel, snack) => snack.color_at(pixel.position_2d(), shot),
  )
}
