// Who speaks in each circle, what they tell, and how loudly.
import shading { clamp }
import ../rules/ids { CircleId, GuestId, StoryId, circle_count, guest_count }
import ./acoustics { Voice }
import ./party { Party, beat_seconds }
import ./promises {
  full_mouths_are_quiet, is_circles_story, is_one_for_each_speaker, sends_nobody_home,
}
import ./toast { is_hushed }

pub const softest_voice: F32 = 0.6
pub const loudest_voice: F32 = 6

pub fn take_turns(edit party: Party) {
  claim if full_mouths_are_quiet(old party) { full_mouths_are_quiet(party) }
  claim sends_nobody_home(old party, party)

  for id in party.circles.occupied() {
    party.rings[id].turn_left -= beat_seconds
    if party.rings[id].turn_left > 0 { continue }
    if party.circles.all[id].speaker is none {
      begin_turn(edit party, id)
    } else {
      party.circles.fall_silent(id)
      party.rings[id].turn_left = party.dice.between(0.5, 2.5)
    }
  }
}

// The floor goes to whoever most wants it, though a guest with news may cut in. Nobody starts to
// speak with their mouth full.
fn begin_turn(edit party: Party, id: CircleId) {
  members = party.circles.all[id].members
  able = members.filter(member => not party.snacks.in_hand[member])
  speaker = able.max_by(member => claim_to_floor(party, member, members)) else return
  story = best_story(party, speaker, members)
  party.rings[id].story = story
  party.guests[speaker].wearing = story
  party.rings[id].turn_left = party.dice.between(6, 9)
  party.circles.give_floor(speaker)
}

fn claim_to_floor(party: Party, guest: GuestId, audience: [GuestId]) -> F32 {
  story = best_story(party, guest, audience) else return party.guests[guest].wants.turn
  party.guests[guest].wants.turn
    + 0.3 * F32(count_new_to(party, story, audience)) / F32(audience.size)
}

// A guest tells whichever story is new to the most people here. Of those that tie, they prefer the
// freshest, and if nothing is new to anyone they repeat the one that they're wearing.
pub fn best_story(party: Party, teller: GuestId, audience: [GuestId]) -> StoryId? {
  news = party.lore.known_to(teller).filter(story => count_new_to(party, story, audience) > 0)
  news.max_by(story => (count_new_to(party, story, audience), party.doors.tales[story].number))
    else return party.guests[teller].wearing
}

fn count_new_to(party: Party, story: StoryId, audience: [GuestId]) -> Size {
  audience.count(listener => not party.lore.knows(listener, story))
}

// Only a circle's speaker makes any sound.
pub fn voices(party: Party) -> List<Voice> {
  claim is_one_for_each_speaker(result, party)
  claim every voice in result {
    identical(voice.at, party.guests[voice.teller].at) and is_circles_story(voice, party)
  }

  claim every voice in result {
    party.circles.circle_of(voice.teller) is some(id)
      and identical(voice.power, party.rings[id].power)
  }

  var all = List<Voice>()
  for id in 0..circle_count {
    invariant every guest in 0..guest_count {
      is_done = party.circles.circle_of(guest) is some(circle) and circle < id
      all.count(voice => voice.teller == guest)
        == (if is_done and party.circles.is_speaking(guest) { 1 } else { 0 })
    }

    teller = party.circles.all[id].speaker else continue
    ring = party.rings[id]
    all.push(Voice { teller, story: ring.story, at: party.guests[teller].at, power: ring.power })
  }

  all
}

// A speaker gets louder while anyone in the circle can't hear, and softer otherwise. The neighbors
// then do the same, which is how a murmur grows into a roar.
pub fn adjust_voices(edit party: Party) {
  for id in party.circles.occupied() {
    if is_hushed(party, party.rings[id].center) { continue }
    members = party.circles.all[id].members
    drowned = members.count(member => party.guests[member].hearing is :drowned)
    growth: F32 = if drowned > 0 { 0.35 } else { -0.15 }
    edit ring = party.rings[id]
    ring.power = clamp(ring.power * (1 + growth * beat_seconds), softest_voice, loudest_voice)
  }
}
