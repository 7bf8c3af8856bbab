import shading { vec2 }
import ./fixtures { add_circle, empty_floor }
import ./room { distance }
import ./walking

test "a guest who's pushed out of place walks back, and the ring ends up even" {
  var party = empty_floor()
  id = add_circle(edit party, 0, 7, vec2(0, 0))
  members = copy party.circles.all[id].members
  party.guests[members[0]].at += vec2(1.5, 1)
  for _ in 0..40 {
    arrange(edit party)
    walking.step(edit party, 0.25)
  }

  ring = party.rings[id]
  var middle = Vec2.zero()
  for member in members {
    expect (distance(party.guests[member].at, ring.center) - ring.radius).abs() < 0.02
    middle += party.guests[member].at / F32(members.size)
  }

  expect distance(middle, ring.center) < 0.02
}
