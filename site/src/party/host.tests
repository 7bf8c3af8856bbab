import shading { vec2 }
import ./dice { Dice }
import ./fixtures { empty_floor, page_step, play_steps, run_for }
import ./guest { Guest }
import ./screen

test "each press on open floor brings another full tray, and a press on a tray takes that one" {
  var party = empty_floor()
  for x in [F32(0), 10] {
    perform(edit party, :take_tray(vec2(x, 0)))
    perform(edit party, :let_go)
    run_for(edit party, 1)
  }

  expect party.snacks.on_tray == [36, 36, 0, 0]
  expect distance(party.trays[1].at, vec2(10, 0)) < 0.01

  perform(edit party, :take_tray(vec2(0.5, 0)))
  perform(edit party, :move_to(vec2(0, -99)))
  run_for(edit party, 1)
  expect party.snacks.served == 72
  expect distance(party.trays[0].at, vec2(0, -18.75)) < 0.01
}

test "in evening 3, a second click 150 milliseconds after the first fetches a second tray" {
  var party = Party(3)
  expect party.snacks.served == 36
  for _ in 0..2 {
    perform(edit party, :take_tray(vec2(5, 5)))
    perform(edit party, :let_go)
    play_steps(edit party, 9)
  }

  play_steps(edit party, 60)
  expect party.trays.count(tray => distance(tray.at, vec2(5, 5)) < 0.01) == 2
  expect party.snacks.served == 108
}

test "a tray that's picked up is topped up, even if another is emptier" {
  var party = empty_floor()
  perform(edit party, :take_tray(vec2(0, 0)))
  perform(edit party, :let_go)
  run_for(edit party, 1)
  expect party.snacks.offer(0, 1) and party.snacks.offer(0, 2)
  perform(edit party, :take_tray(vec2(0, 0)))
  expect party.snacks.on_tray == [36, 0, 0, 0] and party.snacks.served == 38
}

test "in a pause, a press on a tray that's been set down takes it as a press where it stands does" {
  var party = Party { dice: Dice(1) }
  perform(edit party, :take_tray(vec2(0, 5)))
  perform(edit party, :let_go)
  var by_its_place = copy party
  perform(edit by_its_place, :take_tray(party.trays[0].at))
  perform(edit by_its_place, :move_to(vec2(1, 5)))

  perform(edit party, :take_tray(vec2(1, 5)), is_paused: true)
  expect party.trays == by_its_place.trays and party.hand == by_its_place.hand
  expect party.snacks.served == 36

  // A pause makes no difference to other tools' presses, or to one that's just off the tray, or on
  // another that hasn't moved.
  for act in [
    Act.take_screen(vec2(1, 5)),
    :tap_glass(vec2(1, 5)),
    :take_tray(vec2(2.6, 5)),
    :take_tray(party.trays[2].at),
  ] {
    var paused = copy party, running = copy party
    perform(edit paused, act, is_paused: true)
    perform(edit running, act)
    expect paused.trays == running.trays and paused.hand == running.hand
    expect paused.toast == running.toast and paused.snacks == running.snacks
  }
}

test "in a pause, the spot that a tray was moved from is open floor" {
  var party = Party(3)
  (from, to) = (vec2(-8, -7), vec2(12, -7))
  for (press, drag) in [(from, to), (to, to)] {
    perform(edit party, :take_tray(press), is_paused: true)
    expect party.hand.holding == :tray(0) and party.snacks.on_tray == [36, 0, 0, 0]
    perform(edit party, :move_to(drag))
    perform(edit party, :let_go)
  }

  perform(edit party, :take_tray(from), is_paused: true)
  expect party.snacks.on_tray == [36, 0, 36, 0]
  expect party.trays[0].goal == to and party.trays[2].goal == from
}

test "a hungry guest follows a tray that's carried" {
  var party = empty_floor()
  party.guests[7] = Guest { at: vec2(-6, 0), appetite: 1 }
  perform(edit party, :take_tray(vec2(0, 0)))
  for beat in 0..40 {
    perform(edit party, :move_to(vec2(F32(beat) * 0.42, 0)))
    party.step(0.25)
  }

  expect party.guests[7].at.x > 8 and party.guests[7].errand == :fetch(0)
}

test "a screen follows the hand only while it's held" {
  var party = empty_floor()
  party.screens[3] = screen.standing(0, 0, 0)
  perform(edit party, :take_screen(vec2(0, 0.2)))
  perform(edit party, :move_to(vec2(5, -5)))
  run_for(edit party, 1)
  perform(edit party, :let_go)
  perform(edit party, :move_to(vec2(-9, 9)))
  run_for(edit party, 1)
  expect party.screens[3] == screen.standing(5, -5, 0)
}

test "a screen goes all the way to where a quick drag left it" {
  var party = empty_floor()
  party.screens[3] = screen.standing(-15, 0, 0)
  perform(edit party, :take_screen(vec2(-15, 0)))
  perform(edit party, :move_to(vec2(15, 0)))
  party.step(0.25)
  perform(edit party, :let_go)
  run_for(edit party, 2)
  expect distance(party.screens[3].center, vec2(15, 0)) < 0.01
}

// A drag's `grip` and `to` are in 128ths of a screen's half length and of the open floor.
data Drag { grip: i8, to: (i8, i8), steps_held: Int where 0 <= it < 30 }

test "whatever is dragged ends up where it was let go, however soon" (drags: [Drag; 3]) {
  var party = Party { dice: Dice(1) }
  goals = drags.map(drag => vec2(F32(drag.to.0) * 21, F32(drag.to.1) * 12) / 128)
  grips = drags.map(drag => F32(drag.grip) * screen.half_length / 128)

  takings = [
    Act.take_screen(party.screens[1].point(grips[0])),
    :take_screen(party.screens[4].point(grips[1])),
    :take_tray(party.trays[2].at),
  ]

  for k, taking in takings {
    perform(edit party, taking)
    perform(edit party, :move_to(goals[k]))
    for _ in 0..drags[k].steps_held { step(edit party, page_step) }
    perform(edit party, :let_go)
  }

  for _ in 0..180 { step(edit party, page_step) }
  ends = [party.screens[1].point(grips[0]), party.screens[4].point(grips[1]), party.trays[2].at]
  for k, end in ends { expect distance(end, goals[k]) < 0.01 }
}

type ScreenId = Int where 0 <= it < screen_count

// These drags reach well past the walls.
test "each screen that's on its way comes to rest where it was foreseen to" (
  drags: [(Drag, ScreenId); 3],
  is_still_held: Bool,
) {
  set_time_limit(5m)
  var party = Party { dice: Dice(1) }
  for (drag, id) in drags {
    perform(
      edit party,
      :take_screen(party.screens[id].point(F32(drag.grip) * screen.half_length / 128)),
    )
    perform(edit party, :move_to(vec2(F32(drag.to.0) * 45, F32(drag.to.1) * 30) / 128))
    for _ in 0..drag.steps_held { step(edit party, page_step) }
  }

  if not is_still_held { perform(edit party, :let_go) }
  for id in 0..screen_count {
    foreseen = resting_place(party, id, page_step) else party.screens[id]
    var later = copy party, steps = 0
    while later.screens[id] != foreseen and steps < longest_journey {
      step(edit later, page_step)
      steps += 1
    }

    expect later.screens[id] == foreseen
    for _ in 0..60 { step(edit later, page_step) }
    if party.hand.holding is :screen(held, _) and held == id {
      expect later.screens[id].distance_to(foreseen) < 0.01 or steps == longest_journey
    } else {
      expect later.screens[id] == foreseen and resting_place(later, id, page_step) is none
    }
  }
}
