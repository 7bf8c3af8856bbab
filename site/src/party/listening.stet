// Each guest listens to the whole room, and makes out at most one voice in it.
import ../rules/ids { GuestId, StoryId, guest_count, story_count }
import ../rules/stories { Lore }
import ./acoustics
import ./guest { Hearing }
import ./marks
import ./party { Party }
import ./promises { is_audible, one_more_if }

pub fn listen(edit party: Party) {
  // Speakers don't listen, so what they know stays the same while the others take their turns.
  proved require every voice in party.voices { party.circles.is_speaking(voice.teller) }
  claim have_listened(old party.lore, party, guest_count)

  for id in 0..guest_count {
    invariant have_listened(old party.lore, party, id)

    hearing = if party.circles.is_speaking(id) { Hearing.nothing } else { hear(edit party, id) }

    party.guests[id].hearing = hearing
    if hearing is :news(teller, story) { take_in(edit party, id, teller, story) }
  }
}

// The first `listeners` guests have gained what was audible, and nobody has gained anything else.
spec fn have_listened(before: Lore, party: Party, listeners: Int) -> Bool {
  every guest in 0..guest_count {
    every story in 0..story_count {
      hears = guest < listeners
        and not party.circles.is_speaking(guest)
        and is_audible(story, party.guests[guest].at, party.voices, party.screens, before)
      party.lore.parts_heard(guest, story) == one_more_if(hears, before.parts_heard(guest, story))
    }
  }
}

// A guest who has heard a story to its end puts on its color.
fn take_in(edit party: Party, id: GuestId, teller: GuestId, story: StoryId) {
  edit guest = party.guests[id]
  if not party.lore.knows(id, story) {
    guest.learning = story
    return
  }

  (guest.wearing, guest.learning) = (story, none)
  told = marks.of_story(party, story)
  if edit party.toast is some(toast) and toast.giver == teller and toast.story == told {
    toast.learners += 1
  }
}

// The voice that stands out needn't be in the guest's own circle, so stories can be overheard.
fn hear(edit party: Party, id: GuestId) -> Hearing {
  claim every guest in 0..guest_count {
    every story in 0..story_count {
      hears = guest == id
        and is_audible(story, party.guests[id].at, party.voices, party.screens, old party.lore)
      party.lore.parts_heard(guest, story)
        == one_more_if(hears, old party.lore.parts_heard(guest, story))
    }
  }

  known = party.lore.known_to(id)
  sounds = acoustics.sounds_at(party.guests[id].at, party.voices, party.screens)
  heard = party.lore.listen(id, sounds)
  if heard is some(sound) and sound.story is some(story) and not known.has(story) {
    return :news(sound.teller, story)
  }

  circle = party.circles.circle_of(id) else return :nothing
  speaker = party.circles.all[circle].speaker else return :nothing
  if heard?.teller == speaker { :familiar } else { :drowned }
}
