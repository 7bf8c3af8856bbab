// Whole circles divide and unite. One that can't hear itself buds, and two small ones merge.
import ../rules/circles { most_members }
import ../rules/ids { CircleId }
import ./mingling { start_circle, take_part }
import ./party { Party }
import ./promises { full_mouths_are_quiet, sends_nobody_home }
import ./toast { is_hushed }

// A circle that has just budded or merged is left as it is for this many seconds.
const settling_time: F32 = 10

// Circles seek each other out if together they'd be no larger than this.
const cozy_size = 8

pub fn bud_and_merge(edit party: Party) {
  claim if full_mouths_are_quiet(old party) { full_mouths_are_quiet(party) }
  claim sends_nobody_home(old party, party)

  for id in party.circles.occupied() {
    if not is_settled(party, id) { continue }
    if is_straining(party, id) {
      bud(edit party, id)
    } else if touching(party, id) is some(other) {
      merge(edit party, id, other)
    }
  }
}

fn is_settled(party: Party, id: CircleId) -> Bool {
  ring = party.rings[id]
  party.circles.size_of(id) > 0 and ring.age > settling_time and not is_hushed(party, ring.center)
}

fn is_straining(party: Party, id: CircleId) -> Bool {
  members = party.circles.all[id].members
  members.size >= 6 and members.count(member => party.guests[member].wants.quiet > 0.5) >= 2
}

// The guest who hears worst turns away, and takes the nearer part of the ring along.
fn bud(edit party: Party, id: CircleId) {
  claim if full_mouths_are_quiet(old party) { full_mouths_are_quiet(party) }

  members = copy party.circles.all[id].members
  leader = members.max_by(member => party.guests[member].wants.quiet) else return
  side = party.guests[leader].seat
  by_nearness = members.sorted_by(member => -party.guests[member].seat.dot(side))
  offshoot = start_circle(edit party, by_nearness[..members.size / 2]) else return
  party.rings[offshoot].center += side * 0.6
  party.rings[offshoot].story = party.rings[id].story
  party.rings[id].age = 0
}

// The nearest circle that this one would like to merge with.
pub fn suitor_of(party: Party, id: CircleId) -> CircleId? {
  if not is_settled(party, id) { return none }
  candidates = party.circles.occupied().filter(other => {
    can_merge(party, id, other, cozy_size) and gap_between(party, id, other) < 4
  })

  candidates.min_by(other => gap_between(party, id, other))
}

fn touching(party: Party, id: CircleId) -> CircleId? {
  party.circles.occupied().first_where(other => {
    can_merge(party, id, other, most_members) and gap_between(party, id, other) < -0.4
  })
}

fn can_merge(party: Party, id: CircleId, other: CircleId, largest: Size) -> Bool {
  other != id
    and is_settled(party, other)
    and party.circles.size_of(id) + party.circles.size_of(other) <= largest
    and not party.is_screened(party.rings[id].center, party.rings[other].center)
}

// The floor between two circles' petals, which is negative if they overlap.
pub fn gap_between(party: Party, a: CircleId, b: CircleId) -> F32 {
  party.rings[a].gap_to(party.rings[b].center) - party.rings[b].outer_radius()
}

fn merge(edit party: Party, id: CircleId, other: CircleId) {
  claim if full_mouths_are_quiet(old party) { full_mouths_are_quiet(party) }

  joining = copy party.circles.all[other].members
  share = F32(joining.size) / F32(joining.size + party.circles.size_of(id))
  party.rings[id].center = party.rings[id].center.mix(party.rings[other].center, share)
  party.rings[id].age = 0
  for member in joining { take_part(edit party, member, id) }
}
