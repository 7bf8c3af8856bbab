import shading { vec2 }
import ../page/report
import ../rules/ids { guest_count, guest_ids, story_count }
import ./doors { places }
import ./fixtures {
  add_circle, ask, empty_floor, miss_all, outcome_of, page_step, play_until, run_for, since_opening,
}
import ./host
import ./names
import ./room { distance }
import ./screen { standing }

fn call_for(edit party: Party, id: GuestId) -> GuestMark {
  guest = marks.of_guest(party, id)
  host.perform(edit party, :call_cab(guest))
  guest
}

fn leavers(party: Party) -> List<GuestId> {
  guest_ids.filter(id => party.guests[id].errand is :go_home(_))
}

fn titles(party: Party) -> List<Text> { party.doors.tales.map(tale => names.of_story(tale.number)) }

// Guests 0 to 5 stand near the top door, and guest 0 has a story.
fn one_circle() -> Party {
  var party = empty_floor()
  _ = add_circle(edit party, 0, 6, vec2(3, -12))
  party.lore.admit(0, 2)
  party.guests[0].wearing = 2
  party
}

test "in evening 3, Admiral Vane's cab brings a fourth newcomer by two minutes" {
  set_time_limit(5m)
  var party = Party(3)
  play_until(edit party, 55.0)
  var left_alone = copy party
  admiral = call_for(edit party, 369)
  expect names.of_guest(admiral.name) == "Admiral Vane"

  play_until(edit party, 56.0)
  expect party.circles.circle_of(369) is none and party.guests[369].errand == :go_home(vec2(0, 20))
  before = titles(party)
  while admiral.find(party) is not none { party.step(page_step) }
  expect since_opening(party) < 70.0 and distance(party.guests[369].at, vec2(0, 20)) < 1
  expect before[2] == "The cook and the balloon" and titles(party)[2] == "The pilot and the tuba"
  expect party.cab == :idle

  play_until(edit party, 120.0)
  play_until(edit left_alone, 120.0)
  expect (party.doors.arrivals, left_alone.doors.arrivals) == (4, 3)
  expect party.doors.next_farewell == left_alone.doors.next_farewell
}

test "there's one cab at a time, and a call never takes the newcomer" {
  var party = one_circle()
  guest = call_for(edit party, 0)
  while guest.find(party) is not none {
    expect offer_to(party, 0) == :theirs and offer_to(party, 1) == :taken(guest)
    host.perform(edit party, :call_cab(guest))
    _ = call_for(edit party, 1)
    party.step(0.25)
    expect leavers(party).all(id => id == 0)
  }

  host.perform(edit party, :call_cab(guest))
  expect party.cab == :idle and offer_to(party, 1) == :available
  run_for(edit party, 35)
  expect party.doors.arrivals == 1 and leavers(party).is_empty()
}

test "a guest who's already going home gets no cab" {
  var party = one_circle()
  doors.send_to_nearest_door(edit party, 1)
  _ = call_for(edit party, 1)
  expect party.cab == :idle and offer_to(party, 1) == :going_home
  _ = call_for(edit party, 2)
  expect offer_to(party, 1) == :going_home
}

test "a speaker breaks off for their cab" {
  var party = one_circle()
  party.step(0.25)
  expect party.circles.is_speaking(0)
  _ = call_for(edit party, 0)
  party.step(0.25)
  expect party.circles.circle_of(0) is none and party.voices.all(voice => voice.teller != 0)
  expect party.guests[0].errand == :go_home(places[0])
}

test "a toast runs to its end just as it would have, and then its giver sets off" {
  seconds_in = each(0, 2, 4)
  var party = one_circle()
  host.perform(edit party, :tap_glass(party.guests[0].at))
  run_for(edit party, seconds_in)
  var uncalled = copy party
  guest = call_for(edit party, 0)
  while party.toast is not none {
    party.step(0.25)
    uncalled.step(0.25)
    expect party.guests == uncalled.guests and party.voices == uncalled.voices
  }

  expect party.lore.knows(3, 2) and party.cab == :called(guest)
  party.step(0.25)
  expect party.circles.circle_of(0) is none and leavers(party) == [0]
}

test "a guest finishes their snack as they set off, and the newcomer has none" {
  var party = one_circle()
  party.snacks.refill(0)
  expect party.snacks.offer(0, 1)
  party.guests[1].appetite = 1
  _ = call_for(edit party, 1)
  party.step(0.25)
  expect leavers(party) == [1] and party.guests[1].appetite < 0.01
  expect not party.snacks.in_hand[1] and party.snacks.eaten == 1
  run_for(edit party, 8)
  expect party.doors.arrivals == 1 and not party.snacks.in_hand[1] and party.snacks.eaten == 1
}

test "newcomers can be sent straight back, until nobody knows any of the stories" {
  var party = one_circle()
  for arrivals in 1..=story_count + 1 {
    guest = call_for(edit party, 0)
    while guest.find(party) is not none { party.step(0.25) }
    expect party.doors.arrivals == arrivals
  }

  expect List.filled_by(story_count, story => party.lore.count_who_know(story))
    == [1, 0, 0, 0, 0, 0, 0, 0]
}

test "a farewell passes over an offended guest who has a cab, and the score is untouched" {
  has_set_off = each(true, false)
  var party = one_circle()
  _ = ask(edit party, 1, :snack)
  miss_all(edit party)
  granted = ask(edit party, 2, :snack)
  _ = party.favors.pass_beat([granted], [])
  party.favors.turn_off()
  party.guests[3].wants.news = 1
  before = copy party.favors

  _ = call_for(edit party, 1)
  if has_set_off { run_for(edit party, 1) }
  party.doors.next_farewell = party.time
  party.step(0.25)
  expect leavers(party).size == 2 and leavers(party).has(1)
  run_for(edit party, 30)
  expect party.doors.arrivals == 2
  newcomers = party.guests.filter(guest => guest.number >= guest_count)
  expect newcomers.size == 2 and party.doors.tales[..2].map(tale => tale.number) == [8, 9]
  expect party.favors.book == before.book and party.favors.offenses == before.offenses
  expect (before.book.granted, before.book.missed, before.book.run) == (1, 1, 1)
}

test "a guest who's screened from their door gives up after 30 seconds, and can be called again" {
  var party = one_circle()
  party.screens[0] = standing(-2.4, -17.4, 0.785)
  party.screens[1] = standing(2.4, -17.4, -0.785)
  guest = call_for(edit party, 1)
  for _ in 0..30 * 4 - 1 {
    party.step(0.25)
    expect party.cab == :waiting(guest)
  }

  party.step(0.25)
  expect party.cab == :given_up(guest) and offer_to(party, 1) == :available
  party.screens = empty_floor().screens
  run_for(edit party, 40)
  expect party.doors.arrivals == 0 and leavers(party).is_empty()

  _ = call_for(edit party, 1)
  run_for(edit party, 30)
  expect guest.find(party) is none and party.doors.arrivals == 1
}

test "an asker and their bore get no cab until their favor has ended" {
  id = each(1, 4)
  var party = one_circle()
  _ = ask(edit party, 1, :shelter(marks.of_guest(party, 4)))
  _ = call_for(edit party, id)
  expect party.cab == :idle and offer_to(party, id) == :in_a_favor
  miss_all(edit party)
  guest = call_for(edit party, id)
  expect party.cab == :called(guest)
}

test "a guest whose cab waits for their toast is named in no new favor" {
  is_called = each(true, false)
  var party = one_circle()
  party.guests[0].appetite = 1
  while party.favors.now < 39 { _ = party.favors.pass_beat([], []) }
  host.perform(edit party, :tap_glass(party.guests[0].at))
  if is_called { _ = call_for(edit party, 0) }
  party.step(0.25)
  expect party.favors.names(marks.of_guest(party, 0)) == not is_called
}

test "in evening 3, each guest behind a screen that stands alone gets around it to their cab" {
  set_time_limit(5m)
  var party = Party(3)
  for act in [host.Act.take_screen(vec2(0, 0)), :move_to(vec2(0, 14)), :let_go] {
    host.perform(edit party, act)
  }

  play_until(edit party, 10.0)
  behind = guest_ids.filter(id => {
    at = party.guests[id].at
    door = places.min_by(place => distance(at, place)) else panic("there are doors")
    party.screens[6].blocks(at, door) and offer_to(party, id) == :available
  })

  stuck = behind.filter(id => {
    var alone = copy party
    guest = call_for(edit alone, id)
    while alone.cab.passenger() is not none { alone.step(page_step) }
    guest.find(alone) is not none
  })

  expect behind.size >= 20 and stuck == []
}

test "in evening 3, Judge Tanaka gives up his cab when a screen covers the door" {
  set_time_limit(5m)
  var party = Party(3)
  for act in [host.Act.take_screen(vec2(-20, -9.5)), :move_to(vec2(-2, 20)), :let_go] {
    host.perform(edit party, act)
  }

  play_until(edit party, 5.0)
  judge = call_for(edit party, 315)
  play_until(edit party, 36.0)
  expect party.cab == :given_up(judge)
}

test "in evening 3, a cab at 76 seconds brings Mr. Blythe six seconds ahead of Admiral Ashby" {
  set_time_limit(5m)
  var party = Party(3), notices = List<(Text, Text)>()
  play_until(edit party, 76.0)
  _ = call_for(edit party, 369)
  while since_opening(party) < 90.0 {
    announced = party.doors.arrivals
    party.step(page_step)
    for news in report.arrival_news(party, announced) {
      notices.push((since_opening(party).to_fixed(2), news))
    }
  }

  expect notices == [
    ("81.75", "Mr. Blythe arrives with “The pilot and the tuba”."),
    ("87.75", "Admiral Ashby arrives with “The bishop and the love letter”."),
  ]

  play_until(edit party, 120.0)
  figures = report.of(party)
  expect figures.circles == 57
  expect figures.stories.map(line => line.known_by) == [6, 14, 10, 44, 243, 277, 208, 197]
}

test "in evening 3, Admiral Vane waits out Lady Thistle's hush, and that isn't counted as walking" {
  set_time_limit(5m)
  var party = Party(3)
  play_until(edit party, 55.0)
  host.perform(edit party, :tap_glass(vec2(-2, 10)))
  expect party.toast?.giver.map(giver => report.name_of(party, giver)) == "Lady Thistle"

  play_until(edit party, 57.0)
  admiral = call_for(edit party, 369)
  expect party.circles.circle_of(369) is not none
  play_until(edit party, 57.25)
  expect party.circles.circle_of(369) is none
  while since_opening(party) < 63.99 {
    expect party.toast is not none and distance(party.guests[369].at, vec2(-6.1, 14.3)) < 0.1

    // This is the clock that runs to 30 seconds.
    expect party.guests[369].settled == 0
    party.step(page_step)
  }

  play_until(edit party, 64.05)
  expect party.toast is none
  play_until(edit party, 70.0)
  expect admiral.find(party) is none and party.cab == :idle
}

test "a favor whose story leaves by cab with its only teller stays open, and is missed" {
  var party = empty_floor()
  party.guests[0].at = vec2(0, -16)
  party.lore.admit(0, 2)
  story = marks.of_story(party, 2)
  favor = ask(edit party, 9, :story(story))
  expect party.favors.seconds_left(favor) == 60

  teller = call_for(edit party, 0)
  run_for(edit party, 5)
  expect teller.find(party) is none and story.find(party) == 2
  expect party.lore.count_who_know(2) == 0

  for _ in 0..55 * 4 {
    expect party.favors.open.has(favor)
    party.step(0.25)
  }

  expect outcome_of(party, favor) == :missed and party.favors.has_offended(favor.asker)
}
