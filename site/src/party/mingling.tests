import shading { vec2 }
import ./fixtures { add_circle, empty_floor, set_full_tray }
import ./guest { Guest }
import ./walking
import ./wants { Wants }

// Guests come and go, but nobody talks.
fn mill_about(edit party: Party, seconds: Int) {
  for _ in 0..seconds * 4 {
    mingle(edit party)
    walking.step(edit party, beat_seconds)
  }
}

// Guest 200 stands halfway between two circles, and has just finished a stroll.
fn at_a_fork(wants: Wants, left_size: Size, right_first: GuestId) -> Party {
  var party = empty_floor()
  _ = add_circle(edit party, 0, left_size, vec2(-6, 0))
  _ = add_circle(edit party, right_first, 8, vec2(6, 0))
  party.guests[200] = Guest { at: vec2(0, 0), wants }
  party
}

test "a bored guest joins the circle that wears a story they don't know" {
  var party = at_a_fork(Wants { news: 0.9 }, 8, 20)
  party.guests[22].wearing = 3
  mill_about(edit party, 5)
  expect party.circles.circle_of(200) == 1
}

test "a lonely guest joins a friend" {
  var party = at_a_fork(Wants { friend: 0.9 }, 8, 201)
  mill_about(edit party, 5)
  expect party.circles.circle_of(200) == 1
}

test "a guest who's bursting to speak joins the smaller circle" {
  var party = at_a_fork(Wants { turn: 1 }, 2, 20)
  mill_about(edit party, 5)
  expect party.circles.circle_of(200) == 0
}

test "a guest who can't hear leaves, and the contented ones stay" {
  var party = empty_floor()
  id = add_circle(edit party, 0, 6, vec2(0, 0))
  party.guests[3].wants.quiet = 1
  for _ in 0..60 {
    if party.circles.size_of(id) == 6 { mill_about(edit party, 1) }
  }

  expect party.circles.all[id].members == [0, 1, 2, 4, 5]
}

test "two guests who meet on open floor start a circle" {
  var party = empty_floor()
  party.guests[1] = Guest { at: vec2(-3, 0), errand: :stroll(vec2(9, 0)) }
  party.guests[2] = Guest { at: vec2(3, 0), errand: :stroll(vec2(-9, 0)) }
  mill_about(edit party, 3)
  expect party.circles.all[0].members.sorted() == [1, 2]
}

test "a guest walks around a circle that's dead ahead" {
  var party = empty_floor()
  id = add_circle(edit party, 0, 8, vec2(0, 0))
  party.guests[50] = Guest { at: vec2(-5, 0), errand: :stroll(vec2(5, 0)) }
  for _ in 0..40 {
    walking.step(edit party, beat_seconds)
    expect party.rings[id].gap_to(party.guests[50].at) > 0
  }

  expect party.guests[50].at.x > 4
}

test "a guest who gets nowhere gives up any errand in half a minute" (first: Errand, appetite: u8) {
  var party = empty_floor(), beats_on_errand = 0
  set_full_tray(edit party, 0, vec2(5, 0))
  party.guests[200] = Guest { at: vec2(0, 0), errand: first, appetite: F32(appetite) / 255 }
  for _ in 0..280 {
    before = copy party.guests[200].errand
    party.guests[200].settled += beat_seconds
    wander(edit party, 200)
    beats_on_errand = if party.guests[200].errand == before { beats_on_errand + 1 } else { 0 }
    expect beats_on_errand <= 120
  }
}
