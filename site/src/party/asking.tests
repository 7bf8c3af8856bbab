import shading { vec2 }
import ../rules/stories
import ./favors { kind_of }
import ./fixtures { add_circle, ask, empty_floor, miss_all, play_until, run_for, set_tray }
import ./guest { Guest }
import ./screen

fn listed(party: Party) -> List<(Kind, Int)> {
  party.favors.open.map(favor => (kind_of(favor.wish), party.favors.seconds_left(favor)))
}

test "left alone, evening 3 asks for a snack, a story and shelter, and then misses the snack" {
  set_time_limit(5m)
  var party = Party(3)
  timeline: List<(Int, List<(Kind, Int)>)> = [
    (9, []),
    (10, [(:snack, 60)]),
    (29, [(:snack, 41)]),
    (30, [(:snack, 40), (:story, 60)]),
    (50, [(:snack, 20), (:story, 40), (:shelter, 60)]),
    (55, [(:snack, 15), (:story, 35), (:shelter, 55)]),
    // By luck, the third asker has had a screen between them and their bore.
    (69, [(:snack, 1), (:story, 21)]),
    (70, [(:story, 20), (:snack, 60)]),
  ]

  for (second, open) in timeline {
    play_until(edit party, F64(second))
    expect listed(party) == open
  }

  expect (party.favors.asked, party.favors.book.missed) == (4, 1)
}

fn askers_of(party: Party, kind: Kind) -> List<GuestId> {
  requests_of(party, kind).map(request => request.asker)
}

// Guest 0 stands in the middle of the room, in a circle of one.
fn lone_guest() -> Party {
  var party = empty_floor()
  _ = add_circle(edit party, 0, 1, vec2(0, 0))
  party.guests[0].at = vec2(0, 0)
  party
}

test "a snack is asked for by a hungry guest in a circle, who can smell no tray" {
  (appetite, tray_at, is_full, asks) = each(
    (F32(1), F32(11.5), true, true),
    (F32(1), F32(10.5), true, false),
    (F32(1), F32(3), false, true),
    (F32(0.4), F32(20), true, false),
  )

  var party = lone_guest()
  party.guests[0].appetite = appetite
  party.guests[9] = Guest { at: vec2(-20, 0), appetite: 1 }
  set_tray(edit party, 0, vec2(tray_at, 0))
  if is_full { party.snacks.refill(0) }
  expect askers_of(party, :snack) == (if asks { [0] } else { [] })
}

test "a story is asked for if it's fresh and unheard, and its nearest wearer is 12 to 25 meters off" {
  (story, nearest, asks) = each(
    (2, F32(12), true),
    (7, F32(25), true),
    (2, F32(11.9), false),
    (2, F32(25.1), false),
    (1, F32(20), false),
  )

  var party = lone_guest()
  party.guests[8] = Guest { at: vec2(nearest, 0), wearing: story }
  party.guests[9] = Guest { at: vec2(-nearest - 2, 0), wearing: story }
  party.lore.admit(8, story)
  expect askers_of(party, :story) == (if asks { [0] } else { [] })

  _ = party.lore.listen(0, [stories.Sound { teller: 8, story, loudness: 1_000_000 }])
  expect askers_of(party, :story).is_empty()
}

test "a bore is in another circle, 5 to 10 meters off, with no screen between" {
  (gap, asks) = each((F32(4.9), false), (F32(5), true), (F32(10), true), (F32(10.1), false))
  var party = lone_guest()
  party.guests[1].at = vec2(gap, 0)
  expect askers_of(party, :shelter).is_empty()
  expect party.circles.join(1, 0) and askers_of(party, :shelter).is_empty()
  expect party.circles.join(1, 1)
  expect askers_of(party, :shelter) == (if asks { [0, 1] } else { [] })

  party.screens[0] = screen.standing(2, 0, 1.5)
  expect askers_of(party, :shelter).is_empty()
}

test "an asker or a bore is named in no second favor" {
  var party = lone_guest()
  for (id, at) in [(1, vec2(7, 0)), (2, vec2(0, 7))] { _ = add_circle(edit party, id, 1, at) }
  for id in 0..3 { party.guests[id].appetite = 1 }
  expect askers_of(party, :snack) == [0, 1, 2] and askers_of(party, :shelter).has(2)
  _ = ask(edit party, 0, :shelter(marks.of_guest(party, 1)))
  expect askers_of(party, :snack) == [2] and askers_of(party, :shelter).is_empty()
}

test "a guest whose favor is missed asks nothing for two minutes" {
  var party = lone_guest()
  party.guests[0].appetite = 1
  _ = ask(edit party, 0, :snack)
  miss_all(edit party)
  for _ in 0..120 * 4 {
    expect askers_of(party, :snack).is_empty()
    _ = party.favors.pass_beat([], [])
  }

  expect askers_of(party, :snack) == [0]
}

test "if nobody fits a kind the next is tried, and if none fits nothing is asked for 20 seconds" {
  var party = empty_floor()
  party.favors = favors.Favors(0)
  run_for(edit party, 29)
  expect party.favors.asked == 0

  _ = [add_circle(edit party, 0, 4, vec2(-4, 0)), add_circle(edit party, 4, 4, vec2(4, 0))]
  run_for(edit party, 1)
  expect listed(party) == [(:shelter, 60)] and party.favors.turn == :snack
}
