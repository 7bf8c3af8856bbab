// The carpet's memory. Where a circle is good company a rosette grows in the wool, one tier after
// another, each in the color of the story that was being told. Left alone, it slowly unravels.
import shading { Vec2 }
import ../rules/ids { CircleId, StoryId }
import ./party { Party, beat_seconds }
import ./room { distance }

pub const tier_count = 4
pub const full_radius: F32 = 2.8

// These are the seconds that it takes to weave a whole rosette, and to lose one or a star.
const weaving_time: F32 = 30
const fading_time: F32 = 420

// A circle adds to a rosette within this many meters of it, and rosettes keep twice as far apart.
const weaving_reach: F32 = 2.6

// `growth` runs from 0 to 1. A rosette has a point for each guest in the circle that began it.
pub data Rosette { center: Vec2, points: Size, growth: F32 = 0, tiers: [StoryId?; tier_count] }

// A star marks a favor that was granted. Its `luster` fades from 1 to 0.
pub data Star { center: Vec2, luster: F32 = 1 }

pub fn remember(edit party: Party) {
  for edit star in party.stars { star.luster -= beat_seconds / fading_time }
  party.stars.retain(star => star.luster > 0)

  for edit rosette in party.carpet { rosette.growth -= beat_seconds / fading_time }
  for id in party.circles.occupied() {
    if is_good_company(party, id) { weave(edit party, id) }
  }

  party.carpet.retain(rosette => rosette.growth > 0)
}

// Someone is speaking, nobody is lost in the noise, and they're happy to be there.
pub fn is_good_company(party: Party, id: CircleId) -> Bool {
  circle = party.circles.all[id]
  circle.members.size >= 3
    and circle.speaker is not none
    and circle.members.all(member => party.guests[member].hearing is not :drowned)
    and circle.members.sum(member => party.guests[member].wants.contentment())
      > 0.66 * F32(circle.members.size)
}

fn weave(edit party: Party, id: CircleId) {
  (center, story) = (party.rings[id].center, party.rings[id].story)
  if party.carpet.all(rosette => distance(rosette.center, center) > weaving_reach * 2) {
    points = party.circles.size_of(id)
    party.carpet.push(Rosette { center, points, tiers: [story; tier_count] })
  }

  for edit rosette in party.carpet {
    if distance(rosette.center, center) < weaving_reach { rosette.grow(story) }
  }
}

// A tier takes its color when it's begun, so the ones that can be seen keep theirs.
fn Rosette.grow(edit self, story: StoryId?) {
  for tier in 0..tier_count {
    if @growth * F32(tier_count) <= F32(tier) { @tiers[tier] = story }
  }

  @growth = min(@growth + beat_seconds / weaving_time, 1)
}

// The fondest spot near this place that no circle is standing on.
pub fn inviting_spot(party: Party, near: Vec2) -> Vec2? {
  circles = party.circles.occupied()
  free = party.carpet.filter(rosette => {
    2 < distance(rosette.center, near) < 12
      and circles.all(id => party.rings[id].gap_to(rosette.center) > 1.5)
  })

  free.max_by(rosette => rosette.growth)?.center
}
