// Whole evenings, with and without a host who meddles.
import shading { vec2 }
import ../rules/ids { guest_ids, story_count }
import ./fixtures { add_circle, empty_floor, latest_newcomer, page_step, run_for }
import ./host { Act }
import ./marks { GuestMark }
import ./room
import ./screen { Screen }

type Whim = tray | screen | drag | let_go | glass

// A whim may be well outside the room, as a pointer can be.
fn act_of(whim: Whim, x: i8, y: i8) -> Act {
  at = vec2(F32(x), F32(y)) / 3
  match whim {
    :tray => :take_tray(at)
    :screen => :take_screen(at)
    :drag => :move_to(at)
    :let_go => :let_go
    :glass => :tap_glass(at)
  }
}

fn any_act(edit dice: Dice) -> Act {
  whim = Whim.all[dice.below(Whim.all.size)]
  act_of(whim, i8(dice.below(200) - 100), i8(dice.below(140) - 70))
}

// The party is warmed up a beat at a time, and the page then takes 15 steps for each beat.
const step_lengths = [beat_seconds, page_step]

test "whatever the host does, the party keeps its rules" (seed: u8, whims: [(Whim, i8, i8); 10]) {
  set_time_limit(5m)
  var party = opening.full_room(seed), audit = Audit { step: each(step_lengths) }
  for (whim, x, y) in whims {
    host.perform(edit party, act_of(whim, x, y))
    audit.run(edit party, 1)
  }
}

test "the rules hold through a long evening of toasts, trays and newcomers" {
  set_time_limit(5m)
  var party = Party(2), dice = Dice(3), audit = Audit { step: each(step_lengths) }
  for _ in 0..60 {
    host.perform(edit party, any_act(edit dice))
    audit.run(edit party, 3)
  }

  expect party.doors.arrivals >= 3 and party.snacks.eaten > 100

  // Three minutes have 720 beats, though the last may fall just after the last step.
  expect 719 <= audit.beats <= 720
  expect audit.learned > 10_000 and audit.too_close_to_call < audit.learned / 100
}

// The figures were recorded from the program, so that no change to it alters an evening unnoticed.
test "a numbered evening with the same acts goes the same way" {
  set_time_limit(5m)
  (seed, figures) = each((1, (10, 664, 15, "7046.67")), (4, (10, 669, 15, "6970.75")))
  var party = Party(seed), dice = Dice(3)
  for _ in 0..100 {
    host.perform(edit party, any_act(edit dice))
    run_for(edit party, 4)
  }

  spread = party.guests.sum(guest => F64(guest.at.length())).to_fixed(2)
  expect (party.doors.arrivals, party.snacks.eaten, party.favors.book.missed, spread) == figures
}

test "the rules hold through an evening of cabs for the guests who are hardest to spare" {
  set_time_limit(5m)
  var party = Party(each(1, 2)), dice = Dice(4), audit = Audit { step: beat_seconds }
  var called = List<GuestMark>()
  for _ in 0..100 {
    host.perform(edit party, any_act(edit dice))
    choices = [
      party.toast?.giver,
      latest_newcomer(party)?.guest,
      party.favors.open.last()?.asker.find(party),
      party.favors.offenses.last()?.guest.find(party),
      guest_ids.first_where(id => party.snacks.in_hand[id]),
      guest_ids.first_where(id => party.circles.is_speaking(id)),
    ]

    if choices[dice.below(choices.size)] is some(id) {
      host.perform(edit party, :call_cab(marks.of_guest(party, id)))
    }

    if party.cab is :called(guest) and not called.has(guest) { called.push(guest) }
    audit.run(edit party, 3)
  }

  // There are eight farewells in these five minutes, and the last may not be over.
  by_cab = called.count(guest => guest.find(party) is none)
  expect by_cab >= 15 and 7 <= party.doors.arrivals - by_cab <= 8
}

// Steps a party, checks each step, and counts what it saw.
data Audit { step: F32, beats: Int = 0, learned: Int = 0, too_close_to_call: Int = 0 }

fn Audit.run(edit self, edit party: Party, seconds: F32) {
  for _ in 0..(seconds / @step).round().to_int_clamped() {
    before = copy party
    party.step(@step)
    expect_in_order(party)
    if party.since_beat > before.since_beat {
      expect party.lore == before.lore and party.snacks == before.snacks
    } else {
      @check_beat(before, party)
    }
  }
}

fn expect_in_order(party: Party) {
  for id, guest in party.guests {
    expect guest.at.is_finite() and guest.facing.is_finite() and room.inset(guest.at) > 0
    expect guest.wearing is none or (guest.wearing is some(story) and party.lore.knows(id, story))

    // A newcomer takes over this id, and mustn't inherit a snack or a place in a circle.
    if guest.errand is :go_home(_) {
      expect not party.snacks.in_hand[id] and party.circles.circle_of(id) is none
    }
  }

  // A call never outlasts its guest, or their walk to the door.
  if party.cab.passenger() is some(passenger) {
    id = passenger.find(party) else panic("the cab's guest has gone")
    expect (party.cab is :waiting(_)) == (party.guests[id].errand is :go_home(_))
    expect not party.favors.names(passenger)
  }

  for screen in party.screens {
    expect room.inset(screen.point(-3.5)) > 0 and room.inset(screen.point(3.5)) > 0
  }

  // No circle has two voices, and no voice is outside a circle.
  circles = party.voices.filter_map(voice => party.circles.circle_of(voice.teller))
  expect Set.of(circles).size == party.voices.size
  expect party.snacks.served == party.snacks.held() + party.snacks.eaten
}

fn Audit.check_beat(edit self, before: Party, after: Party) {
  @beats += 1

  // Only a toast is louder than a shout.
  for voice in after.voices {
    is_toast = toast.is_toasting(after, voice.teller)
    expect talk.softest_voice <= voice.power <= talk.loudest_voice
      or (is_toast and voice.power == toast.toast_power)
  }

  for id, guest in after.guests {
    if guest.number == before.guests[id].number {
      @check_learning(before, after, id)
    } else {
      expect doors.places.any(door => room.distance(door, guest.at) < 2)
      expect not before.snacks.in_hand[id] and before.guests[id].errand is :go_home(_)
    }
  }
}

// The code's loudnesses are F32s, rounded down to millionths, so a near tie may go either way.
const rounding = 2e-4

// What was learned was audible, and what was audible was learned. Guests listen before they move,
// so this goes by where the listener and the screens were.
fn Audit.check_learning(edit self, before: Party, after: Party, id: GuestId) {
  levels = after.voices.map(voice => plain_level(voice, before.guests[id].at, before.screens))
  loudest = levels.max() else 0.0
  lead = loudest - (0.004 + levels.sum() - loudest)
  voice = levels.find(loudest).map(place => after.voices[place])

  // The proof lets a voice tell a story that its speaker doesn't know, which would teach nobody.
  if voice is some(told) and told.story is some(story) {
    expect after.lore.knows(told.teller, story)
  }

  for story in 0..story_count {
    is_retired = after.doors.tales[story] != before.doors.tales[story]
    had = if is_retired { 0 } else { before.lore.parts_heard(id, story) }
    gained = after.lore.parts_heard(id, story) - had
    could_learn = voice?.story == story and had < 20 and not after.circles.is_speaking(id)
    if not could_learn or lead <= -rounding {
      expect gained == 0
    } else if lead >= rounding {
      expect gained == 1
      @learned += 1
    } else {
      expect gained == 0 or gained == 1
      @too_close_to_call += 1
    }
  }
}

// The acoustics, written again in F64s and with another way of finding where lines cross.
fn plain_level(voice: Voice, ear: Vec2, screens: [Screen]) -> F64 {
  square = (voice.at.to_f64() - ear.to_f64()).length_squared()
  crossed = screens.count(screen => {
    (left, right) = (screen.point(-3.5), screen.point(3.5))
    side(left, right, voice.at) != side(left, right, ear)
      and side(voice.at, ear, left) != side(voice.at, ear, right)
  })

  F64(voice.power) * (0.08).pow(F64(crossed)) / (1.0 + square).pow(0.75) / (1.0 + square / 132.25)
}

fn side(from: Vec2, to: Vec2, point: Vec2) -> Bool {
  (to.to_f64() - from.to_f64()).cross(point.to_f64() - from.to_f64()) > 0.0
}

test "a tap finds the guest under it, and nobody on open floor" {
  var party = empty_floor()
  _ = add_circle(edit party, 10, 4, vec2(0, 0))
  for edit guest in party.guests { guest.facing = -guest.seat }
  expect party.guest_at(vec2(0, 1.4)) == 11 and party.guest_at(vec2(-1.4, 0)) == 12
  expect party.guest_at(vec2(3, 3)) is none
}

test "there are four beats a second, even in steps that don't divide a beat" {
  var party = empty_floor()
  party.guests[0].settled = -20

  // A guest's `settled` counts the beats, in seconds.
  for _ in 0..101 { party.step(0.1) }
  expect party.guests[0].settled == -10
}

test "left alone for ten minutes, the party stays lively" {
  set_time_limit(5m)
  var party = Party(each(1, 2)), loudness = List<F32>()
  for _ in 0..60 {
    run_for(edit party, 10)
    expect 35 < party.circles.occupied().size < 100 and party.circles.wanderers().size < 100
    expect Set.of(party.guests.map(guest => guest.wearing)).size >= 5
    loudness.push(party.voices.sum(voice => voice.power) / F32(party.voices.size))
  }

  expect party.doors.arrivals >= 14 and party.carpet.size > 25
  expect loudness.any(power => power < 1.5) and loudness.any(power => power > 3)
}
