import shading { vec2 }
import ./acoustics
import ./fixtures { add_circle, empty_floor }
import ./listening
import ./wants

// Everyone talks and listens, but nobody moves.
fn chat(edit party: Party, seconds: Int) {
  for _ in 0..seconds * 4 {
    take_turns(edit party)
    party.voices = voices(party)
    listening.listen(edit party)
    wants.grow(edit party)
    adjust_voices(edit party)
  }
}

test "a story goes around a quiet circle, colors it, and stays out of a distant one" {
  var party = empty_floor()
  near = add_circle(edit party, 0, 5, vec2(0, 0))
  _ = add_circle(edit party, 5, 5, vec2(15, 0))
  party.lore.admit(2, 6)
  party.guests[2].wearing = 6
  chat(edit party, 6)
  expect party.lore.count_who_know(6) == 5
  expect party.guests[..5].all(guest => guest.wearing == 6)
  expect party.rings[near].power == softest_voice
}

test "everyone in a circle gets a turn" {
  var party = empty_floor()
  id = add_circle(edit party, 0, 4, vec2(0, 0))
  var speakers = Set<Int>()
  for _ in 0..45 {
    chat(edit party, 1)
    if party.circles.all[id].speaker is some(speaker) { speakers.add(speaker) }
  }

  expect speakers.size == 4
}

test "large circles that stand too close shout each other down" {
  var party = empty_floor()
  ids = [add_circle(edit party, 0, 12, vec2(0, 0)), add_circle(edit party, 12, 12, vec2(-2.6, 0))]
  chat(edit party, 6)
  expect party.rings[ids[0]].power > 2
  expect party.guests[..24].any(guest => guest.wants.quiet > 0.5)
}

test "a guest tells what's new to the most people, and the fresher of two that tie" {
  var party = empty_floor()
  party.lore.admit(0, 1)
  party.lore.admit(1, 4)
  party.guests[0].wearing = 1
  expect best_story(party, 0, [1, 2]) == 1
  expect best_story(party, 2, [0, 1]) is none

  told = [Voice { teller: 1, story: 4, at: vec2(0, 0), power: 1 }]
  for _ in 0..20 {
    _ = party.lore.listen(0, acoustics.sounds_at(vec2(1, 0), told, []))
  }

  party.guests[0].wearing = 4
  expect best_story(party, 0, [1, 2]) == 1
  expect best_story(party, 0, [2, 3]) == 4
  expect best_story(party, 0, [0]) == 4
  expect best_story(party, 0, [1]) == 1
}
