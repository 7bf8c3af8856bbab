// Where a circle stands on the floor. The rules keep its members, under the same id.
import shading { Vec2 }
import ../rules/ids { StoryId }

// A guest's gown spreads this far out behind them.
pub const petal_length: F32 = 1.2

pub data Ring {
  center: Vec2 = Vec2.zero(),
  radius: F32 = 0.5,
  drift: Vec2 = Vec2.zero(),
  // The seconds since it started, budded or merged.
  age: F32 = 0,
  // What's being told, or was told last. Small talk has no story.
  story: StoryId? = none,
  // How loudly the circle speaks, where 1 is an ordinary voice.
  power: F32 = 1,
  // The seconds that are left of the speaker's turn, or of the pause before the next one.
  turn_left: F32 = 0,
}

// A ring widens to make room, so the far side of a large one is hard to hear.
pub fn radius_for(members: Size) -> F32 { 0.25 + F32(members) * 0.075 }

pub fn Ring.outer_radius(self) -> F32 { @radius + petal_length }

// How much floor there is between the ring's petals and this place. It's negative among them.
pub fn Ring.gap_to(self, at: Vec2) -> F32 { (at - @center).length() - @outer_radius() }
