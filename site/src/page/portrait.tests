import shading { vec2 }
import ../party/fixtures { add_circle, ask, empty_floor, miss_all, replace_guest }
import ../party/guest { Hearing }
import ../party/marks
import ../party/names
import ../party/opening
import ../party/toast { Toast, toast_power }
import ../rules/ids { guest_count }

test "a portrait says what a guest is doing" {
  var party = empty_floor()
  id = add_circle(edit party, 0, 4, vec2(0, 0))
  party.circles.give_floor(0)
  party.rings[id].story = 1
  party.guests[1].hearing = :news(0, 1)
  party.guests[2].hearing = :drowned
  expect doing(party, 0) == "Telling “The duchess and the lost will”"
  expect doing(party, 1) == "Hearing “The duchess and the lost will” from Lady Ashby"
  expect doing(party, 2) == "Can't hear a word"
  expect doing(party, 9) == "Looking for company"

  party.rings[id].power = 5
  expect doing(party, 0) == "Shouting “The duchess and the lost will”"
}

test "a portrait tells small talk from a toast" {
  var party = empty_floor()
  id = add_circle(edit party, 0, 4, vec2(0, 0))
  party.circles.give_floor(0)
  expect of(party, 0).doing == "Making small talk"

  party.toast = Toast { at: vec2(0, 0), giver: 0 }
  (party.rings[id].story, party.rings[id].power) = (1, toast_power)
  expect of(party, 0).doing == "Toasting with “The duchess and the lost will”"
}

test "a snack shows on the portrait of a guest who hears nothing new, but not of one who can't hear" {
  (hearing, has_snack, words) = each(
    (Hearing.drowned, true, "Can't hear a word"),
    (Hearing.familiar, true, "Enjoying a snack"),
    (Hearing.familiar, false, "Has heard all this before"),
  )

  var party = empty_floor()
  _ = add_circle(edit party, 0, 4, vec2(0, 0))
  party.guests[1].hearing = hearing
  party.snacks.refill(0)
  if has_snack { expect party.snacks.offer(0, 1) }
  expect of(party, 1).doing == words
}

test "a portrait says that a guest is offended, and not that the newcomer in their place is" {
  var party = empty_floor()
  _ = ask(edit party, 7, :snack)
  expect not of(party, 7).is_offended
  miss_all(edit party)
  expect of(party, 7).is_offended and not of(party, 8).is_offended
  replace_guest(edit party, 7)
  expect not of(party, 7).is_offended
}

test "two thousand newcomers take no name that's in the room, while Lady Ashby stays" {
  set_time_limit(5m)
  var party = opening.full_room(3)
  for arrival in 0..2000 {
    id: GuestId = 1 + arrival * arrival % 399
    leaver = name_of(party, id)
    replace_guest(edit party, id)
    in_the_room = names_in(party)
    expect Set.of(in_the_room).size == 400
    expect in_the_room[0] == "Lady Ashby" and in_the_room[id] != leaver
  }

  expect party.doors.arrivals == 2000
}

test "the first guests are named in order, and a newcomer is called one thing everywhere" {
  var party = opening.full_room(3)
  expect names_in(party)[..2] == ["Lady Ashby", "Colonel Okafor"]
  expect names_in(party)[399] == "Miss Singh"

  // The 128th newcomer gets the name of the first guest to leave.
  for id in 1..=128 { replace_guest(edit party, id) }
  expect of(party, 128).name == "Colonel Okafor"
  expect of(party, 129).friends.contains("Colonel Okafor")
  expect report.arrival_news(party, 127)[0].starts_with("Colonel Okafor arrives")
  expect names.of_guest(marks.of_guest(party, 128).name) == "Colonel Okafor"

  party.toast = Toast { at: vec2(0, 0), age: 8.5, giver: 128 }
  expect report.toast_news(party) == "Colonel Okafor had no story to tell."
}

fn names_in(party: Party) -> List<Text> { List.filled_by(guest_count, id => name_of(party, id)) }
