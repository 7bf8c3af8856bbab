import shading { vec2 }
import ./drifting
import ./fixtures { add_circle, empty_floor }
import ./screen
import ./seating
import ./walking

// Circles drift, bud and merge, but nobody talks or leaves on their own.
fn shuffle(edit party: Party, seconds: Int) {
  for _ in 0..seconds * 4 {
    bud_and_merge(edit party)
    drifting.drift(edit party)
    seating.arrange(edit party)
    walking.step(edit party, 0.25)
  }
}

test "the side of a ring that can't hear buds off, and moves clear" {
  var party = empty_floor()
  id = add_circle(edit party, 0, 10, vec2(0, 0))
  party.guests[5].wants.quiet = 0.9
  party.guests[6].wants.quiet = 0.6
  shuffle(edit party, 18)
  expect party.circles.all[1].members.sorted() == [3, 4, 5, 6, 7]
  expect party.circles.all[id].members.sorted() == [0, 1, 2, 8, 9]
  expect party.rings[1].center.x < party.rings[id].center.x and gap_between(party, id, 1) > 0.3
}

test "a ring that can hear stays whole" {
  var party = empty_floor()
  id = add_circle(edit party, 0, 12, vec2(0, 0))
  shuffle(edit party, 18)
  expect party.circles.size_of(id) == 12
}

test "two small circles draw together and merge, and two large ones keep apart" {
  var party = empty_floor()
  _ = [add_circle(edit party, 0, 3, vec2(0, 0)), add_circle(edit party, 3, 4, vec2(6, 0))]
  _ = [add_circle(edit party, 10, 7, vec2(0, 12)), add_circle(edit party, 20, 7, vec2(3, 12))]
  shuffle(edit party, 20)
  expect party.circles.occupied().map(id => party.circles.size_of(id)) == [7, 7, 7]
  expect party.circles.circle_of(0) == party.circles.circle_of(6)
  expect gap_between(party, 2, 3) > 0.3
}

test "two small circles don't merge through a screen" {
  var party = empty_floor()
  _ = [add_circle(edit party, 0, 3, vec2(0, -1.4)), add_circle(edit party, 3, 3, vec2(0, 1.4))]
  for id in 0..2 { party.rings[id].age = 20 }
  var screened = copy party
  screened.screens[0] = screen.standing(0, 0, 0)
  bud_and_merge(edit party)
  bud_and_merge(edit screened)
  expect party.circles.occupied().size == 1 and screened.circles.occupied().size == 2
}
