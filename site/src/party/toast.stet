// A tapped glass. Silence spreads out from it, and the tapped guest seizes the chance to give a
// toast. That's only another voice, but with nothing to drown it, it carries to many circles.
import shading { Vec2 }
import ../rules/ids { CircleId, GuestId }
import ./marks { StoryMark }
import ./party { Party }
import ./promises { full_mouths_are_quiet }
import ./room { distance, keep_inside }
import ./talk { softest_voice }

pub const hush_radius: F32 = 16
pub const toast_power: F32 = 16

// In meters a second.
pub const hush_speed: F32 = 14

// These are in seconds from the tap.
pub const speech_start: F32 = 1.4
pub const speech_end: F32 = 8
pub const hush_end: F32 = 9

pub data Toast {
  at: Vec2,
  age: F32 = 0,
  giver: GuestId? = none,
  story: StoryMark? = none,
  // How many guests have learned the story from it.
  learners: Int = 0,
}

// The giver is chosen at once, since the guests step aside as soon as they turn to look.
pub fn tap_glass(edit party: Party, at: Vec2) {
  if givers_circle(party) is some(cut_short) { party.rings[cut_short].power = softest_voice }
  party.toast = Toast { at: keep_inside(at, 0) }
  match party.guest_at(at) {
    some(tapped) if can_give_a_toast(party, tapped) => call_on(edit party, tapped)
    else => call_on_nearest(edit party)
  }
}

fn can_give_a_toast(party: Party, guest: GuestId) -> Bool {
  party.circles.circle_of(guest) is not none and not party.snacks.in_hand[guest]
}

// Until the hush is over, this guest doesn't take a snack, walk off or go home.
pub fn is_toasting(party: Party, guest: GuestId) -> Bool { party.toast?.giver == guest }

fn givers_circle(party: Party) -> CircleId? { party.circles.circle_of(try party.toast?.giver) }

pub fn is_hushed(party: Party, at: Vec2) -> Bool {
  toast = party.toast else return false
  distance(at, toast.at) < min(toast.age * hush_speed, hush_radius)
}

// What this guest has turned to look at, if they're in the hush.
pub fn center_of_attention(party: Party, guest: GuestId) -> Vec2? {
  toast = try party.toast
  if toast.giver == guest or not is_hushed(party, party.guests[guest].at) { return none }
  party.guests[toast.giver else return toast.at].at
}

pub fn step(edit party: Party, seconds: F32) {
  if edit party.toast is some(toast) { toast.age += seconds }
  if party.toast is some(toast) and toast.age > hush_end { party.toast = none }
}

// The hush takes the heat out of a shouting match, since every circle starts again softly.
pub fn keep_silence(edit party: Party) {
  claim if full_mouths_are_quiet(old party) { full_mouths_are_quiet(party) }

  toast = copy party.toast else return
  for id in party.circles.occupied() {
    // The giver may stand at the edge of the hush, in a circle that's mostly outside it.
    if not is_hushed(party, party.rings[id].center) and givers_circle(party) != id { continue }
    party.circles.fall_silent(id)
    party.rings[id].power = softest_voice
    party.rings[id].turn_left = party.dice.between(0.5, 3)
  }

  if toast.giver is none and toast.age < speech_end { call_on_nearest(edit party) }
  if speech_start < toast.age < speech_end { speak(edit party) }
}

fn speak(edit party: Party) {
  toast = copy party.toast else return
  giver = toast.giver else return
  circle = party.circles.circle_of(giver) else return
  if party.snacks.in_hand[giver] { return }
  party.circles.give_floor(giver)
  story = toast.story?.find(party)
  if story is not none { party.guests[giver].wearing = story }
  party.rings[circle].story = story
  party.rings[circle].power = toast_power
}

// If every guest in reach is eating or alone, the toast waits for one who isn't.
fn call_on_nearest(edit party: Party) {
  toast = copy party.toast else return
  members = party.circles.all.flat_map(circle => circle.members)
  able = members.filter(member => can_give_a_toast(party, member))
  giver = able.min_by(member => distance(party.guests[member].at, toast.at)) else return
  if distance(party.guests[giver].at, toast.at) < hush_radius { call_on(edit party, giver) }
}

fn call_on(edit party: Party, giver: GuestId) {
  story = party.guests[giver].wearing.map(worn => marks.of_story(party, worn))
  if edit party.toast is some(toast) { (toast.giver, toast.story) = (giver, story) }
}
