import ./acoustics
import ./fixtures { add_circle, empty_floor }
import ./guest { Guest }
import ./mingling
import ./walking

test "a screen muffles only the sounds that cross it" {
  wall = standing(0, 0, 0)
  expect muffling([wall], vec2(3, -1), vec2(3, 1)) == leak
  expect muffling([wall, standing(0, 0.5, 0)], vec2(3, -1), vec2(3, 1)) == leak * leak
  expect muffling([wall], vec2(4, -1), vec2(4, 1)) == 1
  expect muffling([wall], vec2(-1, 1), vec2(1, 3)) == 1
}

test "a screen lets a guest hear a soft voice beside a loud one" {
  voices = [
    acoustics.Voice { teller: 1, story: 1, at: vec2(0, 3), power: 0.6 },
    acoustics.Voice { teller: 2, story: 2, at: vec2(0, -1), power: 4 },
  ]
  var party = empty_floor()
  expect party.lore.listen(0, acoustics.sounds_at(vec2(0, 1.5), voices, []))?.teller == 2
  expect party.lore.listen(0, acoustics.sounds_at(vec2(0, 1.5), voices, [
    standing(0, 0, 0),
  ]))?.teller == 1
}

test "a screen slides by its middle, and swings by its end" {
  var slid = standing(0, 0, 0), swung = standing(0, 0, 0)
  for _ in 0..80 {
    slid.pull(0, vec2(0, 15), 0.25)
    swung.pull(half_length, vec2(3.5, 15), 0.25)
  }

  expect distance(slid.center, vec2(0, 15)) < 0.01 and slid.along == vec2(1, 0)
  expect distance(swung.point(half_length), vec2(3.5, 15)) < 0.01 and swung.along.y > 0.9
}

test "no pull takes a screen out of the room" (pulls: List<(i8, i8, i8)>) {
  var screen = standing(0, 0, 1)
  for (grip, x, y) in pulls {
    screen.pull(F32(grip) / 128 * half_length, vec2(F32(x), F32(y)), 30)
    expect inset(screen.point(half_length)) > 0 and inset(screen.point(-half_length)) > 0
  }
}

test "a guest walks around a screen, and never through it" {
  var party = empty_floor()
  party.screens[0] = standing(0, 0, 0)
  party.guests[50] = Guest { at: vec2(0.5, -2), errand: :stroll(vec2(0, 3)) }
  for _ in 0..40 {
    before = party.guests[50].at
    walking.step(edit party, 0.25)
    expect not party.screens[0].blocks(before, party.guests[50].at)
  }

  expect distance(party.guests[50].at, vec2(0, 3)) < 0.5
}

test "a screen through a circle sends away those on its far side" {
  var party = empty_floor()
  id = add_circle(edit party, 0, 12, vec2(0, 0))
  party.screens[0] = standing(0, 0.3, 0)
  mingling.mingle(edit party)
  expect party.circles.all[id].members == [0, 6, 7, 8, 9, 10, 11]
}
