// One guest's body and mind. The rules keep their name, their circle, their stories and their
// snack.
import shading { Vec2, vec2 }
import ../rules/ids { CircleId, GuestId, StoryId, TrayId }
import ./wants { Wants }

pub data Guest {
  // This counts all the guests of the evening. Only the first guests' numbers match their ids.
  number: Size = 0,
  at: Vec2,
  velocity: Vec2 = Vec2.zero(),
  facing: Vec2 = vec2(1, 0),
  // In a circle, this points from its center to the guest's place in the ring.
  seat: Vec2 = vec2(1, 0),
  // The story that colors the guest's petal.
  wearing: StoryId? = none,
  // A story that they've heard only part of.
  learning: StoryId? = none,
  hearing: Hearing = :nothing,
  // How quickly the urge to speak comes back, where 1 is usual.
  chattiness: F32 = 1,
  wants: Wants = Wants {},
  errand: Errand = :stroll(Vec2.zero()),
  // The seconds since they joined their circle or began their errand.
  settled: F32 = 0,
  // This runs from 0 to 1.
  appetite: F32 = 0,
  // Where and when they last took a snack.
  snack_from: Vec2 = Vec2.zero(),
  snack_time: F64 = 0.0,
}

pub fn Guest.set_off(edit self, errand: Errand) { (@errand, @settled) = (errand, 0) }

// A tap on a guest is measured from here, and a halo is drawn around it.
pub fn Guest.middle_of_gown(self) -> Vec2 { @at - @facing * 0.5 }

pub fn Guest.since_snack(self, now: F64) -> F32 { F32(now - @snack_time) }

// Where a guest is going while they're in no circle.
pub type Errand =
  | stroll(to: Vec2)
  | join(circle: CircleId)
  | fetch(tray: TrayId)
  | go_home(door: Vec2)

// What a guest made out in the last beat. It's `drowned` if their own circle's speaker was lost in
// the noise, and `nothing` if there was nobody to listen to.
pub type Hearing = nothing | drowned | familiar | news(teller: GuestId, story: StoryId)
