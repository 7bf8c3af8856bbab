import ./fixtures { add_circle, empty_floor, run_for }
import ./guest { Guest }
import ./screen

// A circle of six stands this far from a full tray.
fn near_a_tray(meters: F32, appetite: F32) -> Party {
  var party = empty_floor()
  _ = add_circle(edit party, 0, 6, vec2(meters, 0))
  for id in 0..6 { party.guests[id].appetite = appetite }
  party.trays[0] = Tray { at: Vec2.zero(), goal: Vec2.zero() }
  party.snacks.refill(0)
  party
}

test "a hungry circle comes to a tray, and everyone eats one snack" {
  var party = near_a_tray(7, 1)
  run_for(edit party, 35)
  expect (party.snacks.eaten, party.snacks.held()) == (6, 30)
  expect party.guests[..6].all(guest => guest.appetite < 0.5)
}

test "a circle that isn't hungry, or can't smell the tray, stays put" {
  for (meters, appetite) in [(F32(7), F32(0)), (14, 1)] {
    var party = near_a_tray(meters, appetite)
    run_for(edit party, 10)
    expect party.rings[0].center == vec2(meters, 0) and party.snacks.on_tray[0] == 36
  }
}

test "nobody reaches through a screen for a snack" {
  var party = near_a_tray(3, 1)
  party.screens[0] = screen.standing(1.3, 0, 1.57)
  for _ in 0..40 { serve_and_eat(edit party) }
  expect party.snacks.on_tray[0] == 36

  party.screens[0] = screen.standing(20, 0, 0)
  for _ in 0..40 { serve_and_eat(edit party) }
  expect party.snacks.on_tray[0] < 36
}

test "a circle is silent while every mouth is full" {
  var party = near_a_tray(20, 0)
  for id in 0..6 { expect party.snacks.offer(0, id) }
  run_for(edit party, 11)
  expect party.voices.is_empty()
  run_for(edit party, 2)
  expect party.voices.size == 1
}

test "a speaker beside a tray finishes their turn before they eat" {
  var party = near_a_tray(3, 0)
  party.guests[3].appetite = 1
  party.circles.give_floor(3)
  party.rings[0].turn_left = 8
  run_for(edit party, 7)
  expect party.circles.is_speaking(3) and not party.snacks.in_hand[3]
  run_for(edit party, 7)
  expect party.snacks.in_hand[3] and not party.circles.is_speaking(3)
}

// Guest 7 is hungry, and a screen stands between them and a full tray.
fn behind_a_screen(guest: Vec2, between: screen.Screen, tray: Vec2) -> Party {
  var party = empty_floor()
  party.guests[7] = Guest { at: guest, appetite: 1 }
  party.screens[0] = between
  party.trays[0] = Tray { at: tray, goal: tray }
  party.snacks.refill(0)
  party
}

test "a hungry guest goes around the open end of a screen that stands against a wall" {
  var party = behind_a_screen(vec2(-3, -18), screen.standing(0, -16.3, 1.57), vec2(3, -18))
  run_for(edit party, 20)
  expect party.snacks.on_tray[0] == 35
}

test "a guest gives up on a tray that's fenced off" {
  var party = behind_a_screen(vec2(-23, 14), screen.standing(-26.3, 17.3, 0.785), vec2(-27.7, 18.7))
  run_for(edit party, 45)
  expect party.snacks.on_tray[0] == 36 and party.guests[7].errand is not :fetch(_)
}
