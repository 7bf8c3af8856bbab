// The start of the party, with everyone already standing in circles.
import math { tau }
import shading { Vec2, direction, vec2 }
import ../rules/ids { CircleId, GuestId, StoryId, guest_count, story_count }
import ../rules/stories { parts_per_story }
import ./dice { Dice }
import ./guest { Guest }
import ./party { Party }
import ./ring { Ring, radius_for }
import ./room { distance }
import ./wants { Wants }

const columns = 9
const rows = 7
const circles = columns * rows

pub fn full_room(seed: Int) -> Party {
  claim knows_only_what_is_worn(result)
  claim result.snacks.served == 0

  var party = Party { dice: Dice(seed) }
  var sizes = List.filled(circles, 3)
  var unplaced = guest_count - sizes.sum()
  while unplaced > 0 {
    id = party.dice.below(circles)
    if sizes[id] == 9 { continue }
    sizes[id] += 1
    unplaced -= 1
  }

  for id, size in sizes { gather(edit party, id, sizes[..id].sum(), size) }
  party
}

// A guest walks in knowing the story that colors their petal, and no part of any other.
spec fn knows_only_what_is_worn(party: Party) -> Bool {
  every guest in 0..guest_count {
    every story in 0..story_count {
      party.lore.parts_heard(guest, story)
        == (if party.guests[guest].wearing == story { parts_per_story } else { 0 })
    }
  }
}

fn gather(edit party: Party, id: CircleId, first: GuestId, size: Size) {
  (column, row) = (F32(id % columns) + F32(id / columns % 2) * 0.5, F32(id / columns))
  center = vec2((column - 4.25) * 5.9, (row - 3) * 5.4) + party.dice.heading() * 0.7
  party.rings[id] = Ring {
    center,
    radius: radius_for(size),
    age: party.dice.between(0, 10),
    turn_left: party.dice.between(0, 7),
  }

  turn = party.dice.between(0, tau)
  for place in 0..size {
    seat = direction(turn + tau * F32(place) / F32(size))
    guest: GuestId = first + place
    story = story_near(center + party.dice.heading() * party.dice.between(0, 11))
    party.guests[guest] = Guest {
      number: guest,
      at: center + seat * radius_for(size),
      facing: -seat,
      seat,
      wearing: story,
      chattiness: party.dice.between(0.5, 1.5),
      wants: Wants { news: party.dice.between(0, 0.9), turn: party.dice.between(0, 0.8) },
      appetite: party.dice.between(0, 1),
      settled: party.dice.between(0, 20),
    }

    party.lore.admit(guest, story)
    _ = party.circles.join(guest, id)
  }
}

// Each story starts out in its own part of the room, so that it has somewhere to travel.
fn story_near(at: Vec2) -> StoryId {
  var nearest: StoryId = 0
  for story in 1..story_count {
    if distance(at, home_of(story)) < distance(at, home_of(nearest)) { nearest = story }
  }

  nearest
}

// Stories whose ids are close have similar colors, so they're kept apart.
fn home_of(story: StoryId) -> Vec2 {
  direction(tau * F32(story * 3) / F32(story_count) + 0.3) * vec2(19, 14)
}
