// Who knows which story. A guest may walk in with one, and after that `listen` is the only way to
// learn any more.
import ./ids { GuestId, StoryId, guest_count, story_count, story_ids }

// A story is known once this many of its parts have been heard.
pub const parts_per_story = 20

// Loudness is in millionths of an ordinary voice, heard from right beside the speaker. Even an
// empty ballroom has this much.
pub const room_hum = 4000

pub type Parts = Int where 0 <= it <= parts_per_story

// One voice, as loud as it is when it reaches one listener. Small talk has no story.
pub data Sound { teller: GuestId, story: StoryId?, loudness: u32 }

pub fn total_loudness(sounds: [Sound]) -> Int {
  room_hum + sounds.sum(sound => Int(sound.loudness))
}

// A sound stands out if it's louder than the hum and all the other sounds put together.
spec fn stands_out(sound: Sound, sounds: [Sound]) -> Bool {
  sound.loudness > room_hum + sounds.sum(other => Int(other.loudness)) - sound.loudness
}

// The one sound that can be made out above the rest, if there is one.
pub fn clearest(sounds: [Sound]) -> Sound? {
  claim if result is some(sound) { sounds.has(sound) and stands_out(sound, sounds) }
  claim if result is none {
    every sound in sounds { not stands_out(sound, sounds) }
  }

  total = total_loudness(sounds)
  sounds.first_where(sound => Int(sound.loudness) * 2 > total)
}

pub type Lore { heard: List<[Parts; story_count]> } where heard.size == guest_count

pub fn Lore.new() -> Lore {
  claim every guest in 0..guest_count {
    every story in 0..story_count { result.parts_heard(guest, story) == 0 }
  }

  Lore { heard: List.filled(guest_count, [0; story_count]) }
}

pub fn Lore.parts_heard(self, guest: GuestId, story: StoryId) -> Parts { @heard[guest][story] }

pub fn Lore.knows(self, guest: GuestId, story: StoryId) -> Bool {
  @parts_heard(guest, story) == parts_per_story
}

pub fn Lore.known_to(self, guest: GuestId) -> List<StoryId> {
  story_ids.filter(story => @knows(guest, story))
}

pub fn Lore.count_who_know(self, story: StoryId) -> Size {
  @heard.count(parts => parts[story] == parts_per_story)
}

// The guest hears one more part of whichever story stands out from these sounds. It returns that
// sound, even if the guest knew the story already.
pub fn Lore.listen(edit self, guest: GuestId, sounds: [Sound]) -> Sound? {
  // Nobody learns anything except by hearing it above the noise, from someone who knows it.
  claim every other in 0..guest_count {
    every story in 0..story_count {
      @parts_heard(other, story) == old @parts_heard(other, story)
        or (other == guest and is_told_clearly(old self, story, sounds))
    }
  }

  // What's heard above the noise does sink in, a part at a time.
  claim every story in 0..story_count {
    if is_told_clearly(old self, story, sounds) {
      @parts_heard(guest, story) == min(old @parts_heard(guest, story) + 1, parts_per_story)
    }
  }

  claim result == clearest(sounds)

  sound = try clearest(sounds)
  if sound.story is some(story) and @knows(sound.teller, story) and not @knows(guest, story) {
    @heard[guest][story] += 1
  }

  sound
}

spec fn is_told_clearly(lore: Lore, story: StoryId, sounds: [Sound]) -> Bool {
  any sound in sounds {
    sound.story == story and stands_out(sound, sounds) and lore.knows(sound.teller, story)
  }
}

// A newcomer takes over the id of a guest who has gone home, and knows just the one story.
pub fn Lore.admit(edit self, newcomer: GuestId, brought: StoryId) {
  claim every guest in 0..guest_count {
    every story in 0..story_count {
      @parts_heard(guest, story)
        == if guest != newcomer {
          old @parts_heard(guest, story)
        } else if story == brought {
          parts_per_story
        } else {
          0
        }
    }
  }

  @heard[newcomer] = [0; story_count]
  @heard[newcomer][brought] = parts_per_story
}

// Everyone forgets a story that has gone stale, which frees its id for a new one.
pub fn Lore.forget(edit self, stale: StoryId) {
  claim every guest in 0..guest_count {
    every story in 0..story_count {
      @parts_heard(guest, story)
        == (if story == stale { 0 } else { old @parts_heard(guest, story) })
    }
  }

  for edit parts in @heard { parts[stale] = 0 }
}
