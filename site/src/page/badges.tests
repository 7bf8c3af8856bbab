import shading { direction }
import ../party/fixtures { ask, empty_floor }

// The view is 400 pixels each way, and shows the 20 meters around the middle of the room.
fn badges_for(places: [Vec2]) -> List<Badge> {
  var party = empty_floor()
  for id, at in places {
    party.guests[id].at = at
    _ = ask(edit party, id, :snack)
  }

  of(party, Camera2d { top_left: vec2(-10, -10), size: vec2(20, 20) }, vec2(400, 400))
}

test "a badge points at its asker, from beside them or from the edge of the view" {
  (place, at, way) = each(
    (vec2(2, 3), vec2(240, 228), vec2(0, 1)),
    (vec2(2, -9.5), vec2(240, 42), vec2(0, -1)),
    (vec2(25, 3), vec2(376, 260), vec2(1, 0)),
    (vec2(2, -15), vec2(240, 24), vec2(0, -1)),
    (vec2(-15, 15), vec2(24, 376), vec2(-0.707, 0.707)),
  )

  badge = badges_for([place])[0]
  expect badge.at == at and (direction(badge.heading) - way).length() < 0.01
}

test "three badges are all in view, and none hides another" (places: [(i8, i8); 3]) {
  badges = badges_for(places.map(((x, y)) => vec2(F32(x) * 0.22, F32(y) * 0.15)))
  for badge in badges {
    expect 24 <= badge.at.x <= 376 and 24 <= badge.at.y <= 376
    expect badges.count(other => (other.at - badge.at).length() < 30) == 1
  }
}

test "badges for askers who are off the same corner wait in a row" {
  expect badges_for([vec2(20, 15); 3]).map(badge => badge.at)
    == [vec2(376, 376), vec2(376, 342), vec2(376, 308)]
}

test "a badge in a corner gets past another that's between two of its spots" {
  badges = badges_for([vec2(-10.12, -7.2), vec2(-7.26, -1.8), vec2(-10.12, -7.35)])
  expect badges[..2].all(other => (other.at - badges[2].at).length() >= 33)
}
