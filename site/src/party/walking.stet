// Moves the rings and the guests across the floor.
import shading { Vec2, direction, mix }
import ../rules/ids { CircleId, GuestId, guest_count }
import ./easing { ease }
import ./guest { Errand, Guest }
import ./homeward
import ./party { Party }
import ./ring { Ring, radius_for }
import ./room { distance, inset, keep_inside, limit }
import ./screen { Screen, half_length }
import ./toast { center_of_attention }
import ./trays { tray_radius }

// In meters a second.
const walking_speed: F32 = 1.7

// A guest needs this many meters to pass between a screen and a wall.
const narrowest_gap: F32 = 1

// The two ways along a screen.
pub const sides: [F32; 2] = [-1, 1]

pub fn step(edit party: Party, seconds: F32) {
  for id in party.circles.occupied() {
    edit ring = party.rings[id]
    ring.center += ring.drift * seconds
    ring.radius = mix(ring.radius, radius_for(party.circles.size_of(id)), ease(seconds, 2))
  }

  circles = party.circles.occupied()
  wanderers = party.circles.wanderers()
  for id in 0..guest_count {
    if center_of_attention(party, id) is some(place) {
      attend(edit party, id, place, seconds)
    } else if party.circles.circle_of(id) is some(circle) {
      take_seat(edit party.guests[id], party.rings[circle], seconds)
    } else {
      velocity = steer(party, id, circles, wanderers)
      walk(edit party.guests[id], velocity, velocity, seconds)
    }

    stand_clear(edit party.guests[id], party.screens)
  }
}

// A guest on an errand heads for its end, and swerves around whatever is in the way.
fn steer(party: Party, id: GuestId, circles: [CircleId], wanderers: [GuestId]) -> Vec2 {
  guest = party.guests[id]
  way_home = match guest.errand {
    :go_home(door) => homeward.next_stop(party.screens, guest.at, door)
    else => none
  }

  stop = way_home else way_around(party.screens, guest.at, destination(party, guest.errand))
  ahead = limit(stop - guest.at, 1)
  var swerve = Vec2.zero()
  for circle in circles {
    if guest.errand == :join(circle) { continue }
    ring = party.rings[circle]
    swerve += avoid(guest.at - ring.center, ring.outer_radius() + 0.8, ahead)
  }

  for other in wanderers {
    swerve += avoid(guest.at - party.guests[other].at, 1.1, ahead) * 0.6
  }

  for tray in party.trays {
    swerve += avoid(guest.at - tray.at, tray_radius + 1.1, ahead)
  }

  if way_home is none { return limit(ahead + swerve, 1) * walking_speed }
  homeward.press_on(party.screens, guest.at, stop, swerve) * walking_speed
}

fn destination(party: Party, errand: Errand) -> Vec2 {
  match errand {
    :stroll(to) | :go_home(to) => to
    :join(circle) => party.rings[circle].center
    :fetch(tray) => party.trays[tray].at
  }
}

// If a screen is in the way, the way lies past whichever of its open ends makes the shorter walk.
fn way_around(screens: [Screen], from: Vec2, to: Vec2) -> Vec2 {
  in_the_way = screens.filter(screen => bars_way(screen, from, to))
  screen = in_the_way.min_by(screen => screen.offset_of(from).length()) else return to
  side = sides.min_by(side => {
    corner = screen.point(side * (half_length + 1))
    (is_closed(screen, side), distance(from, corner) + distance(corner, to))
  }) else panic("a screen has ends")

  screen.point(side * (half_length + 1))
}

// The gap between a closed end and the wall is as good as more screen, and so is the `berth` that's
// given to an open end.
pub fn bars_way(screen: Screen, from: Vec2, to: Vec2, berth: F32 = 0) -> Bool {
  sides.any(side => {
    extra = if is_closed(screen, side) { narrowest_gap } else { berth }
    Screen { ..screen, center: screen.point(side * extra) }.blocks(from, to)
  })
}

pub fn is_closed(screen: Screen, side: F32) -> Bool {
  inset(screen.point(side * half_length)) < narrowest_gap
}

// A screen is solid, and one that's moved sweeps guests along.
fn stand_clear(edit guest: Guest, screens: [Screen]) {
  for screen in screens {
    offset = screen.offset_of(guest.at)
    overlap = 0.55 - offset.length()
    if overlap > 0 {
      guest.at = keep_inside(guest.at + offset.normalize_or_zero() * overlap, 0.4)
    }
  }
}

// A push away from an obstacle, and along its edge so that a guest who meets it head on gets past.
fn avoid(offset: Vec2, radius: F32, ahead: Vec2) -> Vec2 {
  if offset.length_squared() > radius * radius { return Vec2.zero() }
  away = offset.normalize_or_zero()
  around = away.perpendicular() * (if away.perpendicular().dot(ahead) < 0 { -1 } else { 1 })
  (away + around * max(-away.dot(ahead), 0)) * min((radius - offset.length()) * 1.6, 1.5)
}

// In a hush, a guest turns to look, and steps back from their ring to make room for their gown.
fn attend(edit party: Party, id: GuestId, place: Vec2, seconds: F32) {
  edit guest = party.guests[id]
  var velocity = Vec2.zero()
  if party.circles.circle_of(id) is some(circle) {
    ring = party.rings[circle]
    toward = (place - ring.center).normalize_or_zero()
    spot = ring.center + guest.seat * (ring.radius + 0.55) + toward * 0.55
    velocity = limit((spot - guest.at) * 2.5, walking_speed)
  }

  walk(edit guest, velocity, place - guest.at, seconds)
}

fn take_seat(edit guest: Guest, ring: Ring, seconds: F32) {
  to_seat = ring.center + guest.seat * ring.radius - guest.at
  walk(
    edit guest,
    limit(to_seat * 2.5 + ring.drift, walking_speed),
    ring.center - guest.at,
    seconds,
  )
}

fn walk(edit guest: Guest, velocity: Vec2, look: Vec2, seconds: F32) {
  guest.velocity = guest.velocity.mix(velocity, ease(seconds, 6))
  guest.at = keep_inside(guest.at + guest.velocity * seconds, 0.4)
  turn = guest.facing.cross(look).atan2(guest.facing.dot(look))
  guest.facing = guest.facing.rotate(direction(turn * ease(seconds, 4))).normalize_or_zero()
}
