// One guest's body and mind. Their circle, their stories and their snack are kept by the rules.
import shading { Vec2, vec2 }
import ../rules/ids { GuestId, StoryId }

pub data Guest {
  at: Vec2,
  velocity: Vec2 = Vec2.zero(),
  facing: Vec2 = vec2(1, 0),
  // In a circle, this points from its center to the guest's place in the ring.
  seat: Vec2 = vec2(1, 0),
  // The story that colors the guest's petal.
  wearing: StoryId? = none,
  // A story that they've heard only part of.
  learning: StoryId? = none,
  hearing: Hearing = :nothing,
  // How quickly the urge to speak comes back, where 1 is usual.
  chattiness: F32 = 1,
  // These run from 0 to 1. Strain comes of being unable to hear one's own circle.
  urge: F32 = 0,
  strain: F32 = 0,
}

// What a guest made out in the last beat. It's `drowned` if their own circle's speaker was lost in
// the noise, and `nothing` if there was nobody to listen to.
pub type Hearing = nothing | drowned | familiar | news(teller: GuestId, story: StoryId)
