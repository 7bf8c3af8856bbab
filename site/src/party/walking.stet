// Moves the rings and the guests across the floor.
import shading { Vec2, direction, mix }
import ../rules/ids { CircleId, GuestId, guest_count }
import ./easing { ease }
import ./guest { Errand, Guest }
import ./homeward
import ./party { Party }
import ./ring { Ring, radius_for }
import ./room { distance, keep_inside, limit }
import ./screen { Screen, half_length, sides }
import ./toast { center_of_attention }
import ./trays { tray_radius }

// In meters a second.
const walking_speed: F32 = 1.7

pub fn step(edit party: Party, seconds: F32) {
  for id in party.circles.occupied() {
    edit ring = party.rings[id]
    ring.center += ring.drift * seconds
    ring.radius = mix(ring.radius, radius_for(party.circles.size_of(id)), ease(seconds, 2))
  }

  circles = party.circles.occupied()
  wanderers = party.circles.wanderers()
  for id in 0..guest_count {
    if center_of_attention(party, id) is some(place) {
      attend(edit party, id, place, seconds)
    } else if party.circles.circle_of(id) is some(circle) {
      take_seat(edit party.guests[id], party.rings[circle], seconds)
    } else {
      velocity = steer(party, id, circles, wanderers)
      walk(edit party.guests[id], velocity, velocity, seconds)
    }

    stand_clear(edit party.guests[id], party.screens)
  }
}

// The velocity of a guest who's on an errand. There are two ways to walk, and this chooses one.
fn steer(party: Party, id: GuestId, circles: [CircleId], wanderers: [GuestId]) -> Vec2 {
  guest = party.guests[id]

  // A guest who's going home plans past all the screens, and presses on through any crowd.
  if guest.errand is :go_home(door)
      and homeward.next_stop(party.screens, guest.at, door) is some(stop) {
    swerve = swerve_of(party, guest, limit(stop - guest.at, 1), circles, wanderers)
    return homeward.press_on(party.screens, guest.at, stop, swerve) * walking_speed
  }

  // Anyone else takes one screen at a time, and a crowd can bring them to a stop. That includes a
  // guest who's going home but is shut in, who keeps trying until they give up.
  ahead = limit(way_around(party.screens, guest.at, destination(party, guest.errand)) - guest.at, 1)
  limit(ahead + swerve_of(party, guest, ahead, circles, wanderers), 1) * walking_speed
}

// How the circles, the other walkers and the trays push aside a guest who's heading this way.
fn swerve_of(
  party: Party,
  guest: Guest,
  ahead: Vec2,
  circles: [CircleId],
  wanderers: [GuestId],
) -> Vec2 {
  var swerve = Vec2.zero()
  for circle in circles {
    if guest.errand == :join(circle) { continue }
    ring = party.rings[circle]
    swerve += avoid(guest.at - ring.center, ring.outer_radius() + 0.8, ahead)
  }

  for other in wanderers {
    swerve += avoid(guest.at - party.guests[other].at, 1.1, ahead) * 0.6
  }

  for tray in party.trays {
    swerve += avoid(guest.at - tray.at, tray_radius + 1.1, ahead)
  }

  swerve
}

fn destination(party: Party, errand: Errand) -> Vec2 {
  match errand {
    :stroll(to) | :go_home(to) => to
    :join(circle) => party.rings[circle].center
    :fetch(tray) => party.trays[tray].at
  }
}

// If a screen is in the way, the way lies past whichever of its open ends makes the shorter walk.
fn way_around(screens: [Screen], from: Vec2, to: Vec2) -> Vec2 {
  in_the_way = screens.filter(screen => screen.bars_way(from, to))
  screen = in_the_way.min_by(screen => screen.offset_of(from).length()) else return to
  side = sides.min_by(side => {
    corner = screen.point(side * (half_length + 1))
    (screen.is_closed(side), distance(from, corner) + distance(corner, to))
  }) else panic("a screen has ends")

  screen.point(side * (half_length + 1))
}

// A screen is solid, and one that's moved sweeps guests along.
fn stand_clear(edit guest: Guest, screens: [Screen]) {
  for screen in screens {
    offset = screen.offset_of(guest.at)
    overlap = 0.55 - offset.length()
    if overlap > 0 {
      guest.at = keep_inside(guest.at + offset.normalize_or_zero() * overlap, 0.4)
    }
  }
}

// A push away from an obstacle, and along its edge so that a guest who meets it head on gets past.
fn avoid(offset: Vec2, radius: F32, ahead: Vec2) -> Vec2 {
  if offset.length_squared() > radius * radius { return Vec2.zero() }
  away = offset.normalize_or_zero()
  around = away.perpendicular() * (if away.perpendicular().dot(ahead) < 0 { -1 } else { 1 })
  (away + around * max(-away.dot(ahead), 0)) * min((radius - offset.length()) * 1.6, 1.5)
}

// In a hush, a guest turns to look, and steps back from their ring to make room for their gown.
fn attend(edit party: Party, id: GuestId, place: Vec2, seconds: F32) {
  edit guest = party.guests[id]
  var velocity = Vec2.zero()
  if party.circles.circle_of(id) is some(circle) {
    ring = party.rings[circle]
    toward = (place - ring.center).normalize_or_zero()
    spot = ring.center + guest.seat * (ring.radius + 0.55) + toward * 0.55
    velocity = limit((spot - guest.at) * 2.5, walking_speed)
  }

  walk(edit guest, velocity, place - guest.at, seconds)
}

fn take_seat(edit guest: Guest, ring: Ring, seconds: F32) {
  to_seat = ring.center + guest.seat * ring.radius - guest.at
  walk(
    edit guest,
    limit(to_seat * 2.5 + ring.drift, walking_speed),
    ring.center - guest.at,
    seconds,
  )
}

fn walk(edit guest: Guest, velocity: Vec2, look: Vec2, seconds: F32) {
  guest.velocity = guest.velocity.mix(velocity, ease(seconds, 6))
  guest.at = keep_inside(guest.at + guest.velocity * seconds, 0.4)
  turn = guest.facing.cross(look).atan2(guest.facing.dot(look))
  guest.facing = guest.facing.rotate(direction(turn * ease(seconds, 4))).normalize_or_zero()
}
