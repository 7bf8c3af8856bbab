import shading { vec2 }
import ../party/fixtures { add_circle, empty_floor }

test "a tap finds the guest under it, and nobody on open floor" {
  var party = empty_floor()
  _ = add_circle(edit party, 10, 4, vec2(0, 0))
  for edit guest in party.guests { guest.facing = -guest.seat }
  expect guest_at(party, vec2(0, 1.4)) == 11 and guest_at(party, vec2(-1.4, 0)) == 12
  expect guest_at(party, vec2(3, 3)) is none
}

test "a portrait says what a guest is doing" {
  var party = empty_floor()
  id = add_circle(edit party, 0, 4, vec2(0, 0))
  party.circles.give_floor(0)
  party.rings[id].story = 1
  party.guests[1].hearing = :news(0, 1)
  party.guests[2].hearing = :drowned
  expect doing(party, 0) == "Telling “The duchess and the lost will”"
  expect doing(party, 1) == "Hearing “The duchess and the lost will” from Lady Ashby"
  expect doing(party, 2) == "Can't hear a word"
  expect doing(party, 9) == "Looking for company"

  party.rings[id].power = 5
  expect doing(party, 0) == "Shouting “The duchess and the lost will”"
}
