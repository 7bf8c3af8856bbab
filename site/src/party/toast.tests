import shading { direction, vec2 }
import ./fixtures { add_circle, empty_floor, latest_newcomer, play_until, run_for }
import ./guest { Guest }
import ./host
import ./opening

// Guest 0 has a story, and there are circles at 7 and 24 meters from theirs.
fn three_circles() -> Party {
  var party = empty_floor()
  for place, x in [F32(-4), 3, 20] { _ = add_circle(edit party, place * 10, 7, vec2(x, 0)) }
  party.lore.admit(0, 2)
  party.guests[0].wearing = 2
  party
}

test "a glass silences the circles near it, and they start again afterward" {
  var party = three_circles()
  party.rings[1].power = 5
  run_for(edit party, 1)
  expect party.voices.size == 3

  host.perform(edit party, :tap_glass(party.guests[0].at))
  run_for(edit party, 1)
  expect party.voices.map(voice => party.circles.circle_of(voice.teller)) == [some(2)]
  expect party.rings[1].power == softest_voice

  run_for(edit party, 12)
  expect party.toast is none and party.circles.all[1].speaker is not none
}

test "a toast carries its story to the next circle, but not to one that's still talking" {
  var party = three_circles()
  host.perform(edit party, :tap_glass(party.guests[0].at))
  run_for(edit party, 8)
  expect party.lore.knows(13, 2) and not party.lore.knows(23, 2)
  expect party.toast?.learners == party.lore.count_who_know(2) - 1
}

test "without a toast, the story stays in its own circle" {
  var party = three_circles()
  run_for(edit party, 8)
  expect party.lore.count_who_know(2) == 7
}

test "a glass in an empty part of the room gets no toast" {
  var party = empty_floor()
  _ = add_circle(edit party, 0, 7, vec2(-20, 0))
  host.perform(edit party, :tap_glass(vec2(20, 0)))
  run_for(edit party, 5)
  expect party.toast is some(toast) and toast.giver is none
}

test "the toast goes to the nearest guest who's in a circle and isn't eating" {
  var party = three_circles()
  at = party.guests[0].at + vec2(0.3, 0.2)
  party.guests[200].at = at
  party.snacks.refill(0)
  expect party.snacks.offer(0, 0)
  host.perform(edit party, :tap_glass(at))
  run_for(edit party, 2)
  expect party.toast?.giver == 1 and party.circles.is_speaking(1)
}

test "if everyone in reach is eating, the first to finish gives the toast" {
  var party = empty_floor()
  _ = add_circle(edit party, 0, 4, vec2(0, 0))
  party.snacks.refill(0)
  for id in 0..4 { expect party.snacks.offer(0, id) }

  // A snack lasts 12 seconds, so this one has 3 to go.
  party.guests[2].snack_time = -9.0
  host.perform(edit party, :tap_glass(party.guests[0].at))
  for _ in 0..=3 * 4 {
    expect party.toast is some(toast) and toast.giver is none and party.voices.is_empty()
    party.step(0.25)
  }

  for _ in 0..5 * 4 {
    expect party.toast?.giver == 2
    expect party.voices.map(voice => (voice.teller, voice.power)) == [(2, toast_power)]
    party.step(0.25)
  }
}

test "a tap on the head of one of three guests gives that one the toast" {
  var party = empty_floor()
  _ = add_circle(edit party, 0, 3, vec2(0, 0))
  host.perform(edit party, :tap_glass(party.guests[0].at))
  run_for(edit party, 2)
  expect party.toast?.giver == 0 and party.circles.is_speaking(0)
}

test "whoever is tapped gives the toast, with the story they wore" (seed: u8, guest: GuestId) {
  set_time_limit(5m)
  var party = opening.full_room(seed)
  (at, worn) = (party.guests[guest].at, party.guests[guest].wearing)

  // Everything tempts them away before they can begin: a snack, another circle and the door.
  party.guests[guest].appetite = 1
  party.guests[guest].wants.friend = 1
  party.doors.next_farewell = 0.5
  host.perform(edit party, :take_tray(at))
  party.trays[0].at = at

  host.perform(edit party, :tap_glass(at))
  run_for(edit party, 2)
  is_retired = latest_newcomer(party)?.story == worn
  told = if is_retired { none } else { worn }
  expect party.voices.any(voice => {
    voice.teller == guest and voice.story == told and voice.power == toast_power
  })
}

test "a toast that's cut short by another glass doesn't leave its circle shouting" {
  var party = three_circles()
  host.perform(edit party, :tap_glass(party.guests[0].at))
  run_for(edit party, 3)
  host.perform(edit party, :tap_glass(vec2(20, 0)))
  party.step(0.25)
  expect party.rings[0].power == softest_voice
}

test "a toast from the edge of the hush ends like any other" {
  var party = three_circles()
  host.perform(edit party, :tap_glass(vec2(-20.3, 0)))
  run_for(edit party, 2)
  expect party.voices.any(voice => voice.power == toast_power)
  run_for(edit party, 7)
  expect party.circles.all[0].speaker is none and party.rings[0].power == softest_voice
}

// Evening 3 is paused at 60 seconds, or else three seconds into a hush that began then.
fn paused_party(is_in_a_hush: Bool) -> Party {
  var party = Party(3)
  play_until(edit party, 60.0)
  if is_in_a_hush {
    host.perform(edit party, :tap_glass(vec2(3, 3)))
    play_until(edit party, 63.0)
  }

  party
}

test "in evening 3, a glass on any petal goes to the guest whom Look would follow" {
  set_time_limit(5m)
  party = paused_party(each(false, true))
  var tried = 0
  for guest in party.guests {
    at = guest.at - guest.facing * 0.75
    id = party.guest_at(at) else panic("a petal is there")
    if party.circles.circle_of(id) is none or party.snacks.in_hand[id] { continue }
    var tapped = copy party
    host.perform(edit tapped, :tap_glass(at))
    expect tapped.toast?.giver == id
    run_for(edit tapped, 2)
    expect tapped.voices.any(voice => voice.teller == id and voice.power == toast_power)
    tried += 1
  }

  expect tried > 300
}

// A guest's place and the way that they face. A circle is no more than who's in it.
data Bystander { x: i8, y: i8, turn: u8, is_in_a_circle: Bool, is_eating: Bool }

// They stand against the right wall, and the tap may be beyond it.
test "a glass goes to whom Look would follow, or else to the nearest who can give a toast" (
  crowd: [Bystander; 6],
  x: i8,
  y: i8,
) {
  var party = empty_floor()
  party.snacks.refill(0)
  for id, one in crowd {
    place = vec2(27 + F32(one.x) / 80, F32(one.y) / 80)
    party.guests[id] = Guest { at: place, facing: direction(F32(one.turn)) }
    if one.is_in_a_circle { expect party.circles.join(id, 0) }
    if one.is_eating { expect party.snacks.offer(0, id) }
  }

  at = vec2(27 + F32(x) / 42, F32(y) / 42)
  able = [0, 1, 2, 3, 4, 5].filter(id => crowd[id].is_in_a_circle and not crowd[id].is_eating)
  nearest = able.min_by(id => distance(party.guests[id].at, vec2(min(at.x, 29), at.y)))
  expected = if party.guest_at(at) is some(id) and able.has(id) { some(Int(id)) } else { nearest }
  host.perform(edit party, :tap_glass(at))
  expect party.toast?.giver == expected
}
