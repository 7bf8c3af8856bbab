import ../rules/ids { name_count }
import ./fixtures {
  add_circle, ask, empty_floor, miss_all, replace_guest, run_for, set_full_tray, set_tray,
}
import ./mingling
import ./names
import ./trays

// Guest 3 stands near the top door. Every story has a wearer in the far corner.
fn about_to_leave() -> Party {
  var party = empty_floor()
  _ = add_circle(edit party, 0, 6, vec2(0, -15))
  party.guests[3].wants.news = 0.9
  for story in 0..story_count {
    party.lore.admit(100 + story, story)
    party.guests[100 + story].wearing = story
  }

  party
}

fn arrived(party: Party) -> List<(GuestId, StoryId)> {
  newcomers(party).map(newcomer => (newcomer.guest, newcomer.story))
}

test "a weary guest goes home, and a newcomer brings a story that only they know" {
  var party = about_to_leave()
  party.lore.admit(3, 1)
  send_home(edit party, places[0])
  for _ in 0..40 {
    if party.doors.arrivals == 0 { party.step(0.25) }
  }

  expect arrived(party) == [(3, 0)] and party.guests[3].number == 400
  expect party.lore.known_to(3) == [0] and party.lore.count_who_know(0) == 1
  expect party.doors.tales[0].number == 8

  run_for(edit party, 30)
  expect party.lore.count_who_know(0) > 1
}

test "a guest who finds a tray in the doorway doesn't wait there forever" {
  var party = about_to_leave()
  set_tray(edit party, 0, vec2(0, -18.75))
  send_home(edit party, places[0])
  run_for(edit party, 35)
  expect party.guests.all(guest => guest.errand is not :go_home(_))
}

test "two guests who reach their doors together are replaced a beat apart" {
  var party = about_to_leave()
  party.guests[50] = Guest { at: places[1] - vec2(0.9, 0), errand: :go_home(places[1]) }
  party.guests[60] = Guest { at: places[3] + vec2(0.9, 0), errand: :go_home(places[3]) }
  come_and_go(edit party)
  expect arrived(party) == [(50, 0)] and party.guests[50].at == vec2(28.6, 0)
  come_and_go(edit party)
  expect arrived(party) == [(50, 0), (60, 1)] and party.guests[60].at == vec2(-28.6, 0)
}

test "newcomers are listed for as long as they stay and their stories go around" {
  var party = empty_floor()
  expect arrived(party).is_empty()

  // The ninth retires the story of the first, and takes the place of the third.
  for id in [90, 80, 70, 60, 50, 40, 30, 20, 70] { replace_guest(edit party, id) }
  expect arrived(party) == [(70, 0), (80, 1), (60, 3), (50, 4), (40, 5), (30, 6), (20, 7)]
  expect newcomers(party).map(newcomer => newcomer.arrival) == [8, 1, 3, 4, 5, 6, 7]
}

test "a guest is replaced only if they're going home, and have reached a real door" {
  var party = about_to_leave()
  party.guests[50] = Guest { at: vec2(3, 3), errand: :go_home(vec2(3, 3)) }
  party.guests[60] = Guest { at: places[1] - vec2(1.1, 0), errand: :go_home(places[1]) }
  party.guests[70] = Guest { at: places[1] - vec2(0.5, 0), errand: :stroll(places[1]) }
  come_and_go(edit party)
  expect party.doors.arrivals == 0
}

test "nobody leaves with a snack" {
  var party = about_to_leave()
  party.snacks.refill(0)
  expect party.snacks.offer(0, 3)
  send_home(edit party, places[0])
  expect party.guests[3].errand is not :go_home(_)
  expect party.guests.count(guest => guest.errand is :go_home(_)) == 1
}

test "a guest who's going home takes no snack, and nobody stops them to talk" {
  var party = empty_floor()
  party.guests[1] = Guest { at: vec2(0, 0), errand: :go_home(places[0]), appetite: 1, settled: 2 }
  party.guests[2] = Guest { at: vec2(1, 0), errand: :stroll(vec2(9, 0)), settled: 2 }
  set_full_tray(edit party, 0, vec2(-2, 0))
  var staying = copy party
  staying.guests[1].errand = :stroll(places[0])

  for _ in 0..40 {
    trays.serve_and_eat(edit party)
    trays.serve_and_eat(edit staying)
  }

  mingling.mingle(edit party)
  mingling.mingle(edit staying)
  expect not party.snacks.in_hand[1] and party.circles.circle_of(1) is none
  expect staying.snacks.in_hand[1] and staying.circles.circle_of(1) is not none
}

test "nobody goes home while they're speaking, or wearing a young story" {
  var party = about_to_leave()
  party.guests[4].wants.news = 0.8
  party.guests[5].wants.news = 0.7
  party.circles.give_floor(3)
  party.guests[4].wearing = 2
  party.doors.tales[2].since = party.time - 119.0
  send_home(edit party, places[0])
  expect party.guests.find_where(guest => guest.errand is :go_home(_)) == 5
}

test "an asker and their bore aren't sent home, however weary" {
  var party = about_to_leave()
  party.guests[4].wants.news = 1
  party.guests[5].wants.news = 1
  _ = ask(edit party, 4, :shelter(marks.of_guest(party, 5)))
  send_home(edit party, places[0])
  expect party.guests.find_where(guest => guest.errand is :go_home(_)) == 3
}

// Guest 10, near the left door, and then guest 20, near the right one, have been let down.
fn with_two_offended() -> Party {
  var party = about_to_leave()
  _ = [add_circle(edit party, 10, 4, vec2(-22, 3)), add_circle(edit party, 20, 4, vec2(22, 3))]
  for asker in [10, 20] { _ = ask(edit party, asker, :snack) }
  miss_all(edit party)
  party
}

test "the most recently offended guest who's free to go leaves by their nearest door" {
  (eaters, leaver, door) = each((0, 20, places[1]), (1, 10, places[3]), (2, 3, places[0]))
  var party = with_two_offended()
  party.snacks.refill(0)
  for eater in [20, 10][..eaters] { expect party.snacks.offer(0, eater) }
  send_home(edit party, places[0])
  expect party.guests[leaver].errand == :go_home(door)
  expect party.guests.count(guest => guest.errand is :go_home(_)) == 1
}

test "farewells come no more often for an offense, and the newcomer inherits none" {
  var party = with_two_offended()
  party.doors.next_farewell = 0.0
  leaver = marks.of_guest(party, 20)
  run_for(edit party, 39)
  expect party.doors.arrivals == 1 and party.guests.all(guest => guest.errand is not :go_home(_))
  expect leaver.find(party) is none and not party.favors.has_offended(marks.of_guest(party, 20))
  expect party.favors.has_offended(marks.of_guest(party, 10))
  expect party.favors.book.latest.any(ending => ending.favor.asker.name == 20)
  expect party.roster.name_of(20) != 20
}

test "a retired story is dropped by whoever was telling it or learning it" {
  stale = each(0, 1)
  var party = about_to_leave()
  party.rings[0].story = 0
  party.guests[5].learning = 0
  forget(edit party, stale)
  left: StoryId? = if stale == 0 { none } else { 0 }
  expect party.rings[0].story == left and party.guests[5].learning == left
}

test "a toast goes on as small talk if its story is retired, and otherwise keeps it" {
  told = each(0, 1)
  var party = about_to_leave()
  party.lore.admit(0, told)
  party.guests[0].wearing = told
  toast.tap_glass(edit party, party.guests[0].at)
  run_for(edit party, 2)
  welcome(edit party, 50, places[2])
  party.step(0.25)
  left: StoryId? = if told == 0 { none } else { told }
  expect party.voices.map(voice => (voice.teller, voice.story)) == [(0, left)]
}

test "those who wore a forgotten story change into another, or into ivory" {
  var party = about_to_leave()
  party.guests[102].wearing = 0
  forget(edit party, 0)
  expect party.guests[102].wearing == 2 and party.guests[100].wearing is none
}

test "no two of the guests' names are spelled alike, nor two of the first stories' titles" {
  expect Set.of(List.filled_by(name_count, name => names.of_guest(name))).size == name_count
  expect Set.of(List.filled_by(story_count, number => names.of_story(number))).size == story_count
}
