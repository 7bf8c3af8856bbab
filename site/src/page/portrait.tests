import shading { vec2 }
import ../party/doors
import ../party/fixtures { add_circle, empty_floor }
import ../party/opening

test "a tap finds the guest under it, and nobody on open floor" {
  var party = empty_floor()
  _ = add_circle(edit party, 10, 4, vec2(0, 0))
  for edit guest in party.guests { guest.facing = -guest.seat }
  expect guest_at(party, vec2(0, 1.4)) == 11 and guest_at(party, vec2(-1.4, 0)) == 12
  expect guest_at(party, vec2(3, 3)) is none
}

test "a portrait says what a guest is doing" {
  var party = empty_floor()
  id = add_circle(edit party, 0, 4, vec2(0, 0))
  party.circles.give_floor(0)
  party.rings[id].story = 1
  party.guests[1].hearing = :news(0, 1)
  party.guests[2].hearing = :drowned
  expect doing(party, 0) == "Telling “The duchess and the lost will”"
  expect doing(party, 1) == "Hearing “The duchess and the lost will” from Lady Ashby"
  expect doing(party, 2) == "Can't hear a word"
  expect doing(party, 9) == "Looking for company"

  party.rings[id].power = 5
  expect doing(party, 0) == "Shouting “The duchess and the lost will”"
}

test "two thousand newcomers take no name that's in the room, while Lady Ashby stays" {
  set_time_limit(5m)
  var party = opening.full_room(3)
  for arrival in 0..2000 {
    id: GuestId = 1 + arrival * arrival % 399
    leaver = name_of(party, id)
    replace_guest(edit party, id)
    in_the_room = names_in(party)
    expect Set.of(in_the_room).size == 400
    expect in_the_room[0] == "Lady Ashby" and in_the_room[id] != leaver
  }

  expect party.doors.arrivals == 2000
}

fn replace_guest(edit party: Party, id: GuestId) {
  party.circles.leave(id)
  party.guests[id].at = doors.places[0]
  party.guests[id].errand = :go_home(doors.places[0])
  doors.come_and_go(edit party)
}

fn names_in(party: Party) -> List<Text> { List.filled_by(guest_count, id => name_of(party, id)) }
