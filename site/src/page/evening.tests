import shading { vec2 }
import ../party/fixtures { add_circle, empty_floor }

test "the party keeps the pace that's asked for, but doesn't make up for a long gap" {
  var evening = Evening(1)
  opening = evening.party.time
  for (seconds, pace, expected) in [
    (0.05, 1.0, 3), (0.05, 0.0, 3), (0.05, 4.0, 15), (600.0, 1.0, 31),
  ] {
    evening.advance(seconds, pace, Focus {})
    expect ((evening.party.time - opening) * 60.0).round() == F64(expected)
  }
}

test "a story takes five seconds of clear hearing, at any frame rate" {
  frames_a_second = each(4, 30, 60, 144)
  var party = empty_floor()
  _ = add_circle(edit party, 0, 4, vec2(0, 0))
  party.lore.admit(0, 6)
  party.guests[0].wearing = 6

  // Halfway between beats, the rounding of a step's length can't change the count.
  party.since_beat = 0.125
  var evening = Evening { scene: Scene(party), party }
  for second in 1..=5 {
    expect not evening.party.lore.knows(1, 6)
    for _ in 0..frames_a_second { evening.advance(1.0 / F64(frames_a_second), 1.0, Focus {}) }
    expect evening.party.lore.parts_heard(1, 6) == second * 4
  }

  expect evening.party.lore.count_who_know(6) == 4
}

test "an act reaches the party, even while it's paused" {
  var evening = Evening { party: empty_floor(), scene: Scene(empty_floor()) }
  evening.perform(:take_tray(vec2(0, 0)))
  evening.advance(1.0, 0.0, Focus {})
  expect evening.party.snacks.served == 36 and evening.party.time == 0.0
}

test "a screen that's dragged during a pause goes there when the party goes on" {
  var evening = Evening { party: empty_floor(), scene: Scene(empty_floor()) }
  for act in [Act.take_screen(vec2(25, 19.5)), :move_to(vec2(10, 10)), :let_go] {
    evening.perform(act)
    evening.advance(0.25, 0.0, Focus {})
  }

  for _ in 0..8 { evening.advance(0.25, 1.0, Focus {}) }
  expect (evening.party.screens[0].center - vec2(10, 10)).length() < 0.01
}

expect seed_in("/?evening=7") == 7
expect seed_in("/?evening=7&from=a-friend") == 7
expect seed_in("/") is none
expect seed_in("/?evening=late") is none
expect seed_in("/?evening=7#top") == 7
expect seed_in("/?last-evening=3&evening=7") == 7
expect seed_in("/#evening=7") is none
