// One guest's body and mind. Their circle, their stories and their snack are kept by the rules.
import shading { Vec2, vec2 }
import ../rules/ids { StoryId }

pub data Guest {
  at: Vec2,
  velocity: Vec2 = Vec2.zero(),
  facing: Vec2 = vec2(1, 0),
  // In a circle, this points from its center to the guest's place in the ring.
  seat: Vec2 = vec2(1, 0),
  // The story that colors the guest's petal.
  wearing: StoryId? = none,
}
