import shading { vec2 }
import ./room { distance }
import ./walking

test "a guest who's pushed out of place walks back, and the ring ends up even" {
  var party = Party(1)
  members = copy party.circles.all[30].members
  party.guests[members[0]].at += vec2(1.5, 1)
  for _ in 0..40 {
    arrange(edit party)
    walking.step(edit party, 0.25)
  }

  ring = party.rings[30]
  var middle = Vec2.zero()
  for member in members {
    expect (distance(party.guests[member].at, ring.center) - ring.radius).abs() < 0.02
    middle += party.guests[member].at / F32(members.size)
  }

  expect distance(middle, ring.center) < 0.02
}
