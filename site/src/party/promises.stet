// The party's rules, in the words that the claims on a beat and a step use. None of this is run.
import shading { Vec2 }
import ../rules/ids { GuestId, StoryId, guest_count, story_count }
import ../rules/stories { Lore, parts_per_story, room_hum }
import ./acoustics { Voice }
import ./party { Party }
import ./screen { Screen }

// Each speaker has one voice, which comes from where they stand, and nobody else has any.
pub spec fn are_speakers_voices(voices: [Voice], party: Party) -> Bool {
  voices.all(voice => identical(voice.at, party.guests[voice.teller].at))
    and every guest in 0..guest_count {
      voices.count(voice => voice.teller == guest)
        == (if party.circles.is_speaking(guest) { 1 } else { 0 })
    }
}

// Someone who knows the story is telling it, louder at this ear than the hum and all the other
// voices together.
pub spec fn is_audible(
  story: StoryId,
  ear: Vec2,
  voices: [Voice],
  screens: [Screen],
  lore: Lore,
) -> Bool {
  total = room_hum + voices.sum(voice => Int(voice.loudness_at(ear, screens)))
  any voice in voices {
    voice.story == story
      and lore.knows(voice.teller, story)
      and voice.loudness_at(ear, screens) > total - voice.loudness_at(ear, screens)
  }
}

// Each guest who isn't speaking has one more part of any story that's audible where they stand.
// Nothing else that anyone knows has changed.
pub spec fn have_listened(before: Lore, after: Party, listeners: Int) -> Bool {
  every guest in 0..guest_count {
    every story in 0..story_count {
      hears = guest < listeners
        and not after.circles.is_speaking(guest)
        and is_audible(story, after.guests[guest].at, after.voices, after.screens, before)
      after.lore.parts_heard(guest, story)
        == min(before.parts_heard(guest, story) + (if hears { 1 } else { 0 }), parts_per_story)
    }
  }
}
