// Each guest listens to the whole room, and makes out at most one voice in it.
import shading { mix, saturate }
import ../rules/ids { GuestId, guest_count }
import ./acoustics
import ./guest { Hearing }
import ./party { Party, beat_seconds }

pub fn listen(edit party: Party) {
  for id in 0..guest_count {
    is_speaking = party.circles.is_speaking(id)
    hearing = if is_speaking { Hearing.nothing } else { hear(edit party, id) }

    edit guest = party.guests[id]
    guest.hearing = hearing
    guest.strain = mix(guest.strain, if hearing is :drowned { 1 } else { 0 }, beat_seconds / 4)
    urge_per_second: F32 = if is_speaking { -0.2 } else { guest.chattiness / 90 }
    guest.urge = saturate(guest.urge + urge_per_second * beat_seconds)
    if hearing is :news(_, story) {
      is_known = party.lore.knows(id, story)
      guest.learning = if is_known { none } else { story }
      if is_known { guest.wearing = story }
    }
  }
}

// The voice that stands out needn't be in the guest's own circle, so stories can be overheard.
fn hear(edit party: Party, id: GuestId) -> Hearing {
  unknown = party.lore.unknown_to(id)
  heard = party.lore.listen(id, acoustics.sounds_at(party.guests[id].at, party.voices))
  if heard is some(sound) and sound.story is some(story) and unknown[story] {
    return :news(sound.teller, story)
  }

  circle = party.circles.circle_of(id) else return :nothing
  speaker = party.circles.all[circle].speaker else return :nothing
  if heard?.teller == speaker { :familiar } else { :drowned }
}
