import shading { vec2 }
import ../party/fixtures { add_circle, empty_floor }

test "the party keeps the pace that's asked for, but doesn't make up for a long gap" {
  var evening = Evening(1)
  opening = evening.party.time
  for (seconds, pace, expected) in [
    (0.05, 1.0, 3), (0.05, 0.0, 3), (0.05, 4.0, 15), (600.0, 1.0, 31),
  ] {
    evening.advance(seconds, pace, Focus {})
    expect ((evening.party.time - opening) * 60.0).round() == F64(expected)
  }
}

test "a story takes five seconds of clear hearing, at any frame rate" {
  frames_a_second = each(4, 30, 60, 144)
  var party = empty_floor()
  _ = add_circle(edit party, 0, 4, vec2(0, 0))
  party.lore.admit(0, 6)
  party.guests[0].wearing = 6

  // Halfway between beats, the rounding of a step's length can't change the count.
  party.since_beat = 0.125
  var evening = Evening { scene: Scene(party), party }
  for second in 1..=5 {
    expect not evening.party.lore.knows(1, 6)
    for _ in 0..frames_a_second { evening.advance(1.0 / F64(frames_a_second), 1.0, Focus {}) }
    expect evening.party.lore.parts_heard(1, 6) == second * 4
  }

  expect evening.party.lore.count_who_know(6) == 4
}

test "an act reaches the party, even while it's paused" {
  var evening = Evening { party: empty_floor(), scene: Scene(empty_floor()) }
  evening.perform(:take_tray(vec2(0, 0)))
  evening.advance(1.0, 0.0, Focus {})
  expect evening.party.snacks.served == 36 and evening.party.time == 0.0
}

test "a second press picks up a tray that's on its way only if the evening is paused" {
  (pace, served) = each((0.0, 36), (1.0, 72))
  var evening = Evening { party: empty_floor(), scene: Scene(empty_floor()) }
  for _ in 0..2 {
    evening.perform(:take_tray(vec2(0, 0)))
    evening.perform(:let_go)
    evening.advance(0.15, pace, Focus {})
  }

  expect evening.party.snacks.served == served
}

test "a screen that's dragged during a pause goes there when the party goes on" {
  var evening = Evening { party: empty_floor(), scene: Scene(empty_floor()) }
  for act in [Act.take_screen(vec2(25, 19.5)), :move_to(vec2(10, 10)), :let_go] {
    evening.perform(act)
    evening.advance(0.25, 0.0, Focus {})
  }

  for _ in 0..8 { evening.advance(0.25, 1.0, Focus {}) }
  expect (evening.party.screens[0].center - vec2(10, 10)).length() < 0.01
}

// The figures were recorded from the program, so that no change to it alters an evening unnoticed.
test "evening 3 goes as it was recorded, with acts in a pause and out of one" {
  set_time_limit(5m)
  var evening = Evening(3)
  for (act, pace) in [
    (Act.take_tray(vec2(10, 4)), 0.0), (:move_to(vec2(0, 9)), 0.0), (:let_go, 1.0),
    (:take_screen(vec2(2, -1)), 1.0), (:move_to(vec2(35, 3)), 0.0), (:let_go, 0.0),
    (:tap_glass(vec2(-9, 5)), 0.0), (:tap_glass(vec2(12, -6)), 1.0),
    (:take_tray(vec2(0, 9)), 0.0), (:move_to(vec2(-20, -30)), 1.0), (:let_go, 1.0),
  ] {
    evening.perform(act)
    for _ in 0..48 { evening.advance(0.25, pace, Focus {}) }
  }

  party = evening.party
  expect List.filled_by(8, story => party.lore.count_who_know(story))
    == [3, 1, 155, 148, 139, 156, 169, 117]
  expect (party.snacks.served, party.snacks.eaten) == (108, 87)
  expect (party.circles.occupied().size, party.carpet.size) == (67, 50)
  expect party.guests.sum(guest => F64(guest.at.length())).to_fixed(2) == "6928.08"
}

expect seed_in("/?evening=7") == 7
expect seed_in("/?evening=7&from=a-friend") == 7
expect seed_in("/") is none
expect seed_in("/?evening=late") is none
expect seed_in("/?evening=7#top") == 7
expect seed_in("/?last-evening=3&evening=7") == 7
expect seed_in("/#evening=7") is none
