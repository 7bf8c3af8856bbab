// Spaces each circle's members evenly around their ring.
import math { tau }
import shading { Vec2, direction }
import ../rules/ids { CircleId }
import ./party { Party }
import ./promises { sends_nobody_home }

pub fn arrange(edit party: Party) {
  claim sends_nobody_home(old party, party)

  for id in party.circles.occupied() { arrange_circle(edit party, id) }
}

// Members keep the order that they already stand in, and the seats are turned to where the members
// already are, so nobody has to cross the ring.
fn arrange_circle(edit party: Party, id: CircleId) {
  center = party.rings[id].center
  members =
    party.circles.all[id].members.sorted_by(member => angle_of(party.guests[member].at - center))
  spacing = tau / F32(members.size)

  var turn = Vec2.zero()
  for place, member in members {
    outward = (party.guests[member].at - center).normalize_or_zero()
    turn += outward.rotate(direction(-spacing * F32(place)))
  }

  for place, member in members {
    party.guests[member].seat = direction(angle_of(turn) + spacing * F32(place))
  }
}

fn angle_of(vector: Vec2) -> F32 { vector.y.atan2(vector.x) }
