// Moves the rings and the guests across the floor.
import shading { Vec2, exp, mix }
import ../rules/ids { guest_count }
import ./guest { Guest }
import ./party { Party }
import ./ring { Ring, radius_for }
import ./room { keep_inside, limit }

// In meters a second.
const walking_speed: F32 = 1.7

pub fn step(edit party: Party, seconds: F32) {
  for id in party.circles.occupied() {
    edit ring = party.rings[id]
    ring.radius = mix(ring.radius, radius_for(party.circles.size_of(id)), ease(seconds, 2))
  }

  for id in 0..guest_count {
    circle = party.circles.circle_of(id) else continue
    take_seat(edit party.guests[id], party.rings[circle], seconds)
  }
}

// The share of a gap that closes in this time. A higher rate closes it sooner.
pub fn ease(seconds: F32, rate: F32) -> F32 { 1 - exp(-seconds * rate) }

fn take_seat(edit guest: Guest, ring: Ring, seconds: F32) {
  to_seat = ring.center + guest.seat * ring.radius - guest.at
  walk(edit guest, limit(to_seat * 2.5, walking_speed), ring.center - guest.at, seconds)
}

fn walk(edit guest: Guest, velocity: Vec2, look: Vec2, seconds: F32) {
  guest.velocity = guest.velocity.mix(velocity, ease(seconds, 6))
  guest.at = keep_inside(guest.at + guest.velocity * seconds, 0.4)
  turn = guest.facing.cross(look).atan2(guest.facing.dot(look))
  guest.facing = guest.facing.rotate(shading.direction(turn * ease(seconds, 4))).normalize_or_zero()
}
