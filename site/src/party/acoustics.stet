// How voices carry across the room.
import shading { Vec2 }
import ../rules/ids { GuestId, StoryId }
import ../rules/stories { Sound }
import ./screen { Screen, muffling }

// The crowd and the carpet soak up half of a sound in this many meters. The whole evening turns on
// this: at 8 the room stays a murmur, at 17 it's always a roar, and in between it swells and ebbs.
const soak_distance: F32 = 11.5

// A `power` of 1 is an ordinary voice.
pub data Voice { teller: GuestId, story: StoryId?, at: Vec2, power: F32 }

// The share of a sound that reaches one place from another. The ceiling throws some of it back, so
// it fades more slowly than it would outdoors.
pub fn carry(from: Vec2, to: Vec2) -> F32 {
  square = (to - from).length_squared()

  // This is the power 3/4, by square roots because they're much quicker than `pow`.
  spread = ((1 + square) * (1 + square).sqrt()).sqrt()
  1 / (spread * (1 + square / (soak_distance * soak_distance)))
}

// How loud the voice is at this ear, where an ordinary voice from right beside it is 1.
pub fn Voice.level_at(self, ear: Vec2, screens: [Screen]) -> F32 {
  @power * carry(@at, ear) * muffling(screens, @at, ear)
}

// The rules count loudness in whole millionths.
pub fn Voice.loudness_at(self, ear: Vec2, screens: [Screen]) -> u32 {
  u32((@level_at(ear, screens) * 1e6).to_int_clamped(0, 1_000_000_000))
}

// Every voice in the room, as it reaches this ear.
pub fn sounds_at(ear: Vec2, voices: [Voice], screens: [Screen]) -> List<Sound> {
  voices.map(voice => Sound {
    teller: voice.teller,
    story: voice.story,
    loudness: voice.loudness_at(ear, screens),
  })
}
