// Turning rings of light that pick a few guests out of the crowd: newcomers, the guest whom the
// viewer is following, that guest's friends, the wearers of a story that's asked for, and in a
// pause whoever gives the toast.
import gpu
import graphics { RenderPass }
import shading { Quad, Rgb, Rgba, Vec2, cos, exp, fract, saturate, smoothstep, white }
import ../party/doors
import ../party/party { Party }
import ../party/wants { friends_of }
import ../rules/ids { GuestId, StoryId, guest_ids }
import ./focus { Focus }
import ./glass { moonlight }
import ./light { Shot, gold, to_segment }
import ./palette

// A newcomer is pointed out for this many seconds.
const fanfare = 25.0

// A dotted thread runs to the halo from `tether`, unless that's its own center.
data Halo { center: Vec2, color: Rgb, radius: F32, tether: Vec2 }

fn around(party: Party, id: GuestId, color: Rgb, radius: F32) -> Halo {
  center = party.guests[id].middle_of_gown()
  Halo { center, color, radius, tether: center }
}

fn of_newcomers(party: Party) -> List<Halo> {
  doors.newcomers(party).filter_map(newcomer => {
    age = party.doors.age_of(newcomer.story, party.time)
    if age > fanfare { return none }
    color = palette.color_of(newcomer.story) * saturate(F32(fanfare - age) / 5)
    around(party, newcomer.guest, color, 1.3 + exp(F32(age) * -1.5) * 5)
  })
}

fn of_followed(party: Party, followed: GuestId?) -> List<Halo> {
  id = followed else return []
  own = around(party, id, white, 0.95)
  friends_of(id)
      .map(friend => Halo { ..around(party, friend, gold * 0.7, 0.8), tether: own.center })
    + [own]
}

fn of_wearers(party: Party, wanted: StoryId?) -> List<Halo> {
  if wanted is none { return [] }
  guest_ids
    .filter(id => party.guests[id].wearing == wanted)
    .map(id => around(party, id, palette.color_of(wanted).mix(white, 0.6), 0.6))
}

fn of_giver(party: Party, is_paused: Bool) -> List<Halo> {
  if not is_paused { return [] }
  giver = party.toast?.giver else return []
  [around(party, giver, moonlight * 1.4, 1.1)]
}

fn Halo.quad(self) -> Quad { Quad.stroke(@tether, @center, @radius * 1.5 + 0.1) }

fn Halo.light_at(self, at: Vec2, shot: Shot) -> Rgba {
  offset = at - @center
  outside = offset.length() - @radius
  rays = smoothstep(0.5, 1, cos(offset.y.atan2(offset.x) * 14 - shot.time * 3))
  corona = smoothstep(@radius * 0.5, 0, outside) * (0.1 + rays * 0.45)
  (gap, _) = to_segment(at, @tether, @center)
  thread = shot.line(gap, 0.06) * smoothstep(0.2, 0.3, (fract(outside * 2 + shot.time) - 0.5).abs())
  @color.with_alpha(shot.line(outside, 0.08) + (corona + thread) * shot.cover(-outside))
}

pub fn draw(edit pass: RenderPass, party: Party, focus: Focus, is_paused: Bool, shot: Shot) {
  halos = of_wearers(party, focus.wanted)
    + of_newcomers(party)
    + of_followed(party, focus.guest)
    + of_giver(party, is_paused)
  pass.draw_quads(
    gpu.Buffer.of(halos),
    :add,
    halo => halo.quad(),
    (pixel, halo) => halo.light_at(pixel.position_2d(), shot),
  )
}
