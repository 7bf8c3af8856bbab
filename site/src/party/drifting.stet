// Circles shuffle across the floor as one, away from what crowds them and toward what tempts them.
import shading { Vec2, smoothstep }
import ../rules/ids { CircleId }
import ./budding { gap_between, suitor_of }
import ./party { Party, beat_seconds }
import ./room { keep_inside, limit }
import ./toast { is_hushed }
import ./trays { scent, tempting, tray_radius }

// In meters a second.
const shuffling_speed: F32 = 0.9

pub fn drift(edit party: Party) {
  circles = party.circles.occupied()
  for id in circles {
    push = among_neighbors(party, id, circles) + off_furniture(party, id) + toward_food(party, id)
    is_still = is_hushed(party, party.rings[id].center)
    party.rings[id].drift = if is_still { Vec2.zero() } else { limit(push, shuffling_speed) }
    party.rings[id].age += beat_seconds
  }
}

// Every circle keeps a little elbow room, and one that has to shout edges away from loud neighbors.
fn among_neighbors(party: Party, id: CircleId, circles: [CircleId]) -> Vec2 {
  ring = party.rings[id]
  suitor = suitor_of(party, id)
  var push = Vec2.zero()
  for other in circles {
    gap = gap_between(party, id, other)
    if other == id or gap > 4 { continue }
    away = (ring.center - party.rings[other].center).normalize_or_zero()
    elbows = smoothstep(1.4, -0.6, gap) * 2
    din = smoothstep(4, 0, gap) * smoothstep(1, 4, ring.power) * party.rings[other].power * 0.05
    is_courting = suitor == other or (gap < 1.2 and suitor_of(party, other) == id)
    push += away * (if is_courting { -0.4 } else { elbows + din })
  }

  push
}

fn off_furniture(party: Party, id: CircleId) -> Vec2 {
  ring = party.rings[id]
  clearance = ring.outer_radius() + 0.7
  var push = keep_inside(ring.center, clearance) - ring.center
  for screen in party.screens { push += clear_of(screen.offset_of(ring.center), clearance) }
  for tray in party.trays {
    push += clear_of(ring.center - tray.at, clearance + tray_radius)
  }

  push * 2.5
}

fn clear_of(offset: Vec2, clearance: F32) -> Vec2 {
  offset.normalize_or_zero() * max(clearance - offset.length(), 0)
}

// Each hungry member tugs the circle toward a tray.
fn toward_food(party: Party, id: CircleId) -> Vec2 {
  (center, members) = (party.rings[id].center, party.circles.all[id].members)
  var tug = Vec2.zero()
  for member in members {
    tray = tempting(party, member) else continue
    tug += (party.trays[tray].at - center).normalize_or_zero() * scent(party, tray, center)
  }

  tug * (0.65 / F32(members.size))
}
