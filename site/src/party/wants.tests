import shading { vec2 }
import ./fixtures { add_circle, empty_floor }

test "friendship goes both ways" (guest: GuestId) {
  expect friends_of(guest).all(friend => friend != guest and friends_of(friend).has(guest))
}

test "a want eases while it's met, and grows while it isn't" {
  var party = empty_floor()
  _ = add_circle(edit party, 10, 3, vec2(0, 0))
  party.guests[200].at = vec2(20, 0)
  for id in [11, 200] {
    party.guests[id].wants = Wants { news: 0.5, turn: 0.5, friend: 0.5, quiet: 0.5 }
  }

  party.circles.give_floor(11)
  party.guests[11].hearing = :news(10, 0)
  party.guests[200].hearing = :drowned
  grow(edit party)

  unmet = party.guests[200].wants
  expect party.guests[11].wants.strongest() < 0.5
  expect [unmet.news, unmet.turn, unmet.friend, unmet.quiet].all(want => want > 0.5)
}
