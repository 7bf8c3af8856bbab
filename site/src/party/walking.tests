import shading { vec2 }
import ../rules/ids { guest_ids }
import ./dice { Dice }
import ./fixtures { empty_floor, page_step, run_for }
import ./marks
import ./opening
import ./room { inset }
import ./screen { screen_count, standing }

// The screen is dragged as near to the top wall as `depth` says, and at any angle.
test "a guest gets around a screen, however it stands to a wall" (depth: u8, turn: u8, from: i8) {
  var party = empty_floor()
  var screen = standing(0, F32(depth) / 50 - 19, F32(turn) / 80)
  screen.pull(0, screen.center, 1)
  party.screens[0] = screen

  across = screen.along.perpendicular() * 1.5
  middle = screen.point(F32(from) / 128 * half_length)
  (start, goal) = (middle + across, middle - across)
  if inset(start) < 0.4 or inset(goal) < 0.4 { return }

  party.guests[0] = Guest { at: start, errand: :stroll(goal) }
  for _ in 0..80 {
    velocity = steer(party, 0, [], [])
    walk(edit party.guests[0], velocity, velocity, 0.25)
    stand_clear(edit party.guests[0], party.screens)
  }

  expect distance(party.guests[0].at, goal) < 0.5
}

test "a guest doesn't try a gap by the wall that's too narrow" {
  screen = standing(0, -15.8, 1.57)
  expect way_around([screen], vec2(-2, -19.6), vec2(2, -19.6)) == screen.point(half_length + 1)
}

// The screens are packed in front of the bottom door, at any angle or all square to the walls, but
// each is at least 2 meters from every wall and other screen.
fn lone_screens(edit dice: Dice) -> List<Screen> {
  var placed = List<Screen>(), spread: F32 = 4
  is_square = dice.chance(0.5)
  while placed.size < screen_count {
    angle = if is_square { F32(dice.below(2)) * 1.5708 } else { dice.between(0, 3.1416) }
    screen = standing(dice.between(-spread, spread), dice.between(18 - spread, 18), angle)
    points = List.filled_by(71, k => screen.point(F32(k - 35) / 10))
    if points.all(at => inset(at) >= 2 and placed.all(other => other.offset_of(at).length() >= 2)) {
      placed.push(screen)
    }

    spread += 0.02
  }

  placed
}

// Circles have had time to settle beside the screens, and a crowd to gather at a tray among them.
fn crowded_maze(seed: Int) -> Party {
  var party = opening.full_room(seed)
  for id, screen in lone_screens(edit party.dice) { party.screens[id] = screen }
  party.doors.next_farewell = 1e9
  party.favors.turn_off()
  party.trays[0].goal = vec2(party.dice.between(-8, 8), party.dice.between(8, 18.75))
  party.snacks.refill(0)
  run_for(edit party, 10)
  party
}

// Sends home up to eight guests who have a screen in their way, and returns any who don't get
// there.
fn stranded(take party: Party, step: F32) -> List<GuestId> {
  door = vec2(0, 20)
  behind = guest_ids.filter(id => {
    at = party.guests[id].at
    distance(at, door) < 22 and party.is_screened(at, door)
  })

  leavers = behind.chunks(behind.size.ceil_div(8)).map(some_of_them => some_of_them[0])
  for id in leavers {
    party.circles.leave(id)
    party.guests[id].set_off(:go_home(door))
  }

  sent = leavers.map(id => marks.of_guest(party, id))
  while leavers.any(id => party.guests[id].errand is :go_home(_)) { party.step(step) }
  sent.filter_map(guest => guest.find(party))
}

test "guests who are going home get past any lone screens, circles and trays in time" (seed: u16) {
  set_time_limit(5m)
  expect stranded(crowded_maze(seed), if seed % 8 == 0 { page_step } else { 0.25 }) == []
}
