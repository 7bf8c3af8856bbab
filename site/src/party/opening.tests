import ./room { inset }

test "the evening opens with every guest in a circle, knowing one story" (seed: Int) {
  party = full_room(seed)
  expect party.circles.wanderers().is_empty()
  for id in 0..guest_count {
    expect party.guests[id].number == id and inset(party.guests[id].at) > 0
    expect party.lore.known_to(id).size == 1
  }
}
