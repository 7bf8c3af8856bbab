import ./fixtures { add_circle, ask, empty_floor, outcome_of, run_for, set_full_tray, set_tray }
import ./guest { Guest }
import ./screen

// A circle of six stands this far from a full tray.
fn near_a_tray(meters: F32, appetite: F32) -> Party {
  var party = empty_floor()
  _ = add_circle(edit party, 0, 6, vec2(meters, 0))
  for id in 0..6 { party.guests[id].appetite = appetite }
  set_full_tray(edit party, 0, Vec2.zero())
  party
}

test "a hungry circle comes to a tray, and everyone eats one snack" {
  var party = near_a_tray(7, 1)
  run_for(edit party, 35)
  expect (party.snacks.eaten, party.snacks.held()) == (6, 30)
  expect party.guests[..6].all(guest => guest.appetite < 0.5)
}

test "a circle that isn't hungry, or can't smell the tray, stays put" {
  for (meters, appetite) in [(F32(7), F32(0)), (14, 1)] {
    var party = near_a_tray(meters, appetite)
    run_for(edit party, 10)
    expect party.rings[0].center == vec2(meters, 0) and party.snacks.on_tray[0] == 36
  }
}

test "nobody reaches through a screen for a snack" {
  var party = near_a_tray(3, 1)
  party.screens[0] = screen.standing(1.3, 0, 1.57)
  for _ in 0..40 { serve_and_eat(edit party) }
  expect party.snacks.on_tray[0] == 36

  party.screens[0] = screen.standing(20, 0, 0)
  for _ in 0..40 { serve_and_eat(edit party) }
  expect party.snacks.on_tray[0] < 36
}

test "a circle is silent while every mouth is full" {
  var party = near_a_tray(20, 0)
  for id in 0..6 { expect party.snacks.offer(0, id) }
  run_for(edit party, 11)
  expect party.voices.is_empty()
  run_for(edit party, 2)
  expect party.voices.size == 1
}

test "a speaker beside a tray finishes their turn before they eat" {
  var party = near_a_tray(3, 0)
  party.guests[3].appetite = 1
  party.circles.give_floor(3)
  party.rings[0].turn_left = 8
  run_for(edit party, 7)
  expect party.circles.is_speaking(3) and not party.snacks.in_hand[3]
  run_for(edit party, 7)
  expect party.snacks.in_hand[3] and not party.circles.is_speaking(3)
}

// Guest 7 is hungry, and a screen stands between them and a full tray.
fn behind_a_screen(guest: Vec2, between: screen.Screen, tray: Vec2) -> Party {
  var party = empty_floor()
  party.guests[7] = Guest { at: guest, appetite: 1 }
  party.screens[0] = between
  set_full_tray(edit party, 0, tray)
  party
}

test "a hungry guest goes around the open end of a screen that stands against a wall" {
  var party = behind_a_screen(vec2(-3, -18), screen.standing(0, -16.3, 1.57), vec2(3, -18))
  run_for(edit party, 20)
  expect party.snacks.on_tray[0] == 35
}

test "a guest gives up on a tray that's fenced off" {
  var party = behind_a_screen(vec2(-23, 14), screen.standing(-26.3, 17.3, 0.785), vec2(-27.7, 18.7))
  run_for(edit party, 45)
  expect party.snacks.on_tray[0] == 36 and party.guests[7].errand is not :fetch(_)
}

// Guest 7 has just given up on a fenced-off tray. If they asked for a snack, 25 seconds are left.
fn after_giving_up(has_asked: Bool) -> Party {
  var party = behind_a_screen(vec2(-23, 14), screen.standing(-26.3, 17.3, 0.785), vec2(-27.7, 18.7))
  if has_asked { _ = ask(edit party, 7, :snack) }
  for _ in 0..19 { _ = party.favors.pass_beat([], []) }
  for _ in 0..30 * 4 {
    party.step(0.25)
    expect party.guests[7].errand == :fetch(0)
  }

  party.step(0.25)
  expect party.guests[7].errand is not :fetch(_)
  party
}

// For this many seconds, the host holds a full tray within reach of guest 7, on their side of any
// screen. It stops if they take a snack.
fn keep_a_tray_beside(edit party: Party, seconds: Int) {
  party.snacks.refill(1)
  for _ in 0..seconds * 4 {
    at = party.guests[7].at
    beside = [vec2(1.4, 0), vec2(-1.4, 0), vec2(0, 1.4), vec2(0, -1.4), Vec2.zero()]
        .map(offset => at + offset)
        .first_where(place => not party.is_screened(place, at))
      else panic("the last is in sight")
    set_tray(edit party, 1, beside)
    party.step(0.25)
    if party.snacks.in_hand[7] { return }
  }
}

test "an asker who has given up on one tray takes a snack from the next" {
  var party = after_giving_up(true)
  favor = copy party.favors.open[0]
  expect party.favors.seconds_left(favor) == 25
  keep_a_tray_beside(edit party, 25)
  expect outcome_of(party, favor) == :granted and party.favors.offenses.is_empty()
  expect (party.snacks.served, party.snacks.held(), party.snacks.eaten) == (72, 72, 0)
  expect party.snacks.on_tray[..2] == [36, 35]
}

test "an asker who has given up comes to a tray in the open, or to the first once it's in sight" {
  var party = after_giving_up(true)
  favor = copy party.favors.open[0]
  if each(true, false) {
    party.screens = empty_floor().screens
  } else {
    set_full_tray(edit party, 1, vec2(-19, 12))
  }

  party.step(0.25)
  expect party.guests[7].errand is :fetch(_)
  run_for(edit party, 10)
  expect outcome_of(party, favor) == :granted
}

test "a guest who asked for nothing loses their appetite when they give up on a tray" {
  var party = after_giving_up(false)
  keep_a_tray_beside(edit party, 20)
  expect party.snacks.on_tray[..2] == [36, 36]
}
