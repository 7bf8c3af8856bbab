import shading { vec2 }
import ./fixtures { empty_floor }
import ./screen { standing }

// The screen is dragged as near to the top wall as `depth` says, and at any angle.
test "a guest gets around a screen, however it stands to a wall" (depth: u8, turn: u8, from: i8) {
  var party = empty_floor()
  var screen = standing(0, F32(depth) / 50 - 19, F32(turn) / 80)
  screen.pull(0, screen.center, 1)
  party.screens[0] = screen

  across = screen.along.perpendicular() * 1.5
  middle = screen.point(F32(from) / 128 * half_length)
  (start, goal) = (middle + across, middle - across)
  if inset(start) < 0.4 or inset(goal) < 0.4 { return }

  party.guests[0] = Guest { at: start, errand: :stroll(goal) }
  for _ in 0..80 {
    velocity = steer(party, 0, [], [])
    walk(edit party.guests[0], velocity, velocity, 0.25)
    stand_clear(edit party.guests[0], party.screens)
  }

  expect distance(party.guests[0].at, goal) < 0.5
}

test "a guest doesn't try a gap by the wall that's too narrow" {
  screen = standing(0, -15.8, 1.57)
  expect way_around([screen], vec2(-2, -19.6), vec2(2, -19.6)) == screen.point(half_length + 1)
}
