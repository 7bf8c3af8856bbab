import shading { vec2 }
import ./fixtures { add_circle, empty_floor }

// A contented circle of five is listening to story 3.
fn good_company() -> Party {
  var party = empty_floor()
  id = add_circle(edit party, 0, 5, vec2(4, 2))
  party.circles.give_floor(0)
  party.rings[id].story = 3
  party
}

fn remember_for(edit party: Party, seconds: Int) {
  for _ in 0..seconds * 4 { remember(edit party) }
}

test "a rosette grows under good company, in the colors of its stories" {
  var party = good_company()
  remember_for(edit party, 12)
  party.rings[0].story = 6
  remember_for(edit party, 40)
  [rosette] = party.carpet else panic("there should be one rosette")
  expect (rosette.center, rosette.points, rosette.growth) == (vec2(4, 2), 5, 1)
  expect rosette.tiers == [some(3), some(3), some(6), some(6)]
}

test "a circle that's bored, or can't hear, leaves no mark" {
  var bored = good_company(), drowned = good_company()
  for id in 0..5 { bored.guests[id].wants.news = 0.8 }
  drowned.guests[2].hearing = :drowned
  remember_for(edit bored, 10)
  remember_for(edit drowned, 10)
  expect bored.carpet.is_empty() and drowned.carpet.is_empty()
}

test "a rosette outlasts its circle and invites other guests, but fades in the end" {
  var party = good_company()
  remember_for(edit party, 60)
  expect inviting_spot(party, vec2(10, 2)) is none

  for guest in 0..5 { party.circles.leave(guest) }
  remember_for(edit party, 380)
  expect inviting_spot(party, vec2(10, 2)) == vec2(4, 2)

  remember_for(edit party, 45)
  expect party.carpet.is_empty()
}
