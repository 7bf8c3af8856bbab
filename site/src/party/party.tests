// Whole evenings, with and without a host who meddles.
import shading { vec2 }
import ../rules/ids { GuestId, guest_count, story_count }
import ./fixtures { run_for }
import ./host { Act }
import ./room
import ./screen { Screen }

type Whim = tray | screen | drag | let_go | glass

// A whim may be well outside the room, as a pointer can be.
fn act_of(whim: Whim, x: i8, y: i8) -> Act {
  at = vec2(F32(x), F32(y)) / 3
  match whim {
    :tray => :take_tray(at)
    :screen => :take_screen(at)
    :drag => :move_to(at)
    :let_go => :let_go
    :glass => :tap_glass(at)
  }
}

test "whatever the host does, the party keeps its rules" (seed: u8, whims: [(Whim, i8, i8); 10]) {
  set_time_limit(5m)
  var party = opening.full_room(seed)
  for (whim, x, y) in whims {
    host.perform(edit party, act_of(whim, x, y))
    for _ in 0..4 { step_and_check(edit party) }
  }
}

test "the rules hold through a long evening of toasts, trays and newcomers" {
  set_time_limit(5m)
  var party = Party(2), dice = Dice(3)
  for _ in 0..60 {
    whim = Whim.all[dice.below(Whim.all.size)]
    host.perform(edit party, act_of(whim, i8(dice.below(200) - 100), i8(dice.below(140) - 70)))
    for _ in 0..12 { step_and_check(edit party) }
  }

  expect party.doors.arrivals >= 3 and party.snacks.eaten > 100
}

fn step_and_check(edit party: Party) {
  before = copy party
  party.step(beat_seconds)
  for id in 0..guest_count {
    guest = party.guests[id]
    expect guest.at.is_finite() and guest.facing.is_finite() and room.inset(guest.at) > 0
    expect guest.wearing is none or (guest.wearing is some(story) and party.lore.knows(id, story))
    if guest.number == before.guests[id].number {
      expect_honest_learning(before, party, id)
    } else {
      expect doors.places.any(door => room.distance(door, guest.at) < 2)
    }
  }

  // No circle has two voices, and no voice is outside a circle.
  circles = party.voices.filter_map(voice => party.circles.circle_of(voice.teller))
  expect Set.of(circles).size == party.voices.size
  expect party.snacks.served == party.snacks.held() + party.snacks.eaten
}

// Guests listen before they move, so this goes by where the listener and the screens were.
fn expect_honest_learning(before: Party, after: Party, id: GuestId) {
  for story in 0..story_count {
    gained = after.lore.parts_heard(id, story) - before.lore.parts_heard(id, story)
    is_retired = after.doors.tales[story] != before.doors.tales[story]
    expect gained == 0 or gained == 1 or (gained < 0 and is_retired)
    if gained != 1 { continue }

    levels = after.voices.map(voice => plain_level(voice, before.guests[id].at, before.screens))
    loudest = levels.max() else panic("a story was heard in a silent room")
    expect after.voices[levels.find(loudest) else 0].story == story

    // The code's loudnesses are F32s, rounded down to millionths.
    expect loudest > 0.004 + levels.sum() - loudest - 2e-4
  }
}

// The acoustics, written again in F64s and with another way of finding where lines cross.
fn plain_level(voice: Voice, ear: Vec2, screens: [Screen]) -> F64 {
  square = (voice.at.to_f64() - ear.to_f64()).length_squared()
  crossed = screens.count(screen => {
    (left, right) = (screen.point(-3.5), screen.point(3.5))
    side(left, right, voice.at) != side(left, right, ear)
      and side(voice.at, ear, left) != side(voice.at, ear, right)
  })

  F64(voice.power) * (0.08).pow(F64(crossed)) / (1.0 + square).pow(0.75) / (1.0 + square / 132.25)
}

fn side(from: Vec2, to: Vec2, point: Vec2) -> Bool {
  (to.to_f64() - from.to_f64()).cross(point.to_f64() - from.to_f64()) > 0.0
}

test "left alone for ten minutes, the party stays lively" {
  set_time_limit(5m)
  var party = Party(each(1, 2)), loudness = List<F32>()
  for _ in 0..60 {
    run_for(edit party, 10)
    expect 35 < party.circles.occupied().size < 100 and party.circles.wanderers().size < 100
    expect Set.of(party.guests.map(guest => guest.wearing)).size >= 5
    loudness.push(party.voices.sum(voice => voice.power) / F32(party.voices.size))
  }

  expect party.doors.arrivals >= 14 and party.carpet.size > 25
  expect loudness.any(power => power < 1.5) and loudness.any(power => power > 3)
}
