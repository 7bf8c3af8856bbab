import shading { vec2 }
import ../party/fixtures { empty_floor, replace_guest, run_for }
import ../party/host
import ../party/marks

// Whom each newcomer's halo is around, and the story whose color it has, however it has faded.
fn halos_in(party: Party) -> List<(GuestId?, Int?)> {
  shown = of_newcomers(party).filter(halo => halo.color.r > 0).map(halo => {
    story = palette.story_hexes.map(shading.srgb).find_where(color => {
      faded = color * (halo.color.r / color.r)
      (faded.g - halo.color.g).abs() + (faded.b - halo.color.b).abs() < 0.0001
    })

    (party.guest_at(halo.center), story)
  })

  shown.sorted_by(((_, story)) => story else -1)
}

test "each of two newcomers keeps their halo for 25 seconds" {
  var party = empty_floor()
  party.time = 83.0
  replace_guest(edit party, 10)
  run_for(edit party, 5)
  replace_guest(edit party, 20)
  run_for(edit party, 7)
  expect halos_in(party) == [(10, 0), (20, 1)]
  run_for(edit party, 15)
  expect halos_in(party) == [(20, 1)]
  run_for(edit party, 4)
  expect halos_in(party).is_empty()
}

test "a halo goes home with its newcomer, and the next has just their own" {
  var party = empty_floor()
  replace_guest(edit party, 10)
  run_for(edit party, 10)
  host.perform(edit party, :call_cab(marks.of_guest(party, 10)))
  while party.doors.arrivals == 1 {
    expect halos_in(party) == [(10, 0)]
    party.step(0.25)
  }

  for _ in 0..25 * 4 {
    expect halos_in(party) == [(10, 1)]
    party.step(0.25)
  }

  expect halos_in(party).is_empty()
}

// Newcomers take the places of a few guests, so one often replaces another. A ninth retires the
// story of the first.
test "whoever comes and goes, a halo lasts 25 seconds unless its guest or its story has gone" (
  comings: [(u8, u8); 20],
) {
  var party = empty_floor(), expected = List<(GuestId, Int, F64)>()
  for count, (who, pause) in comings {
    (id, story) = (GuestId(who % 12), count % 8)
    replace_guest(edit party, id)
    party.guests[id].at = vec2(F32(id) * 2, 0)
    expected.retain(((other, brought, _)) => other != id and brought != story)
    expected.push((id, story, party.time + 25.0))
    for _ in 0..=pause % 8 {
      lasting = expected.filter(((_, _, end)) => party.time < end).sorted_by(halo => halo.1)
      expect halos_in(party) == lasting.map(((guest, brought, _)) => (some(guest), some(brought)))
      party.time += 1.0
    }
  }
}
