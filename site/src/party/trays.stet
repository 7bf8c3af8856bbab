// Trays of snacks. They draw hungry guests and whole circles across the room, and a guest whose
// mouth is full is content, and quiet.
import shading { Vec2, saturate, smoothstep, vec2 }
import ../rules/ids { GuestId, TrayId, guest_count, tray_count }
import ./party { Party, beat_seconds }
import ./promises { full_mouths_are_quiet, sends_nobody_home, serves_nothing }
import ./room { distance }
import ./toast { is_toasting }

// These are in meters.
pub const tray_radius: F32 = 1.05
pub const scent_range: F32 = 11
const arms_reach: F32 = 3.6

pub const eating_seconds: F32 = 12

// A tray glides to its `goal`, which is where the viewer is holding it or last set it down.
pub data Tray { at: Vec2, goal: Vec2 }

pub fn at_first() -> List<Tray> {
  [vec2(-8, -7), vec2(26.5, 17.5), vec2(-26.5, 17.5), vec2(26.5, -17.5)].map(at => Tray {
    at,
    goal: at,
  })
}

pub fn Tray.has_arrived(self) -> Bool { distance(@at, @goal) < 2 }

// In a pause, a tray is shown where it's going.
pub fn Tray.shown_at(self, is_paused: Bool) -> Vec2 {
  if is_paused { @goal } else { @at }
}

pub fn is_hungry(party: Party, guest: GuestId) -> Bool {
  is_leaving = party.guests[guest].errand is :go_home(_)
  wants_one = has_appetite(party, guest) or has_asked_for_a_snack(party, guest)
  wants_one and not party.snacks.in_hand[guest] and not is_leaving
}

fn has_appetite(party: Party, guest: GuestId) -> Bool { party.guests[guest].appetite > 0.5 }

// How strongly a tray can be smelled from here, from 0 to 1.
pub fn scent(party: Party, tray: TrayId, at: Vec2) -> F32 {
  if party.snacks.on_tray[tray] == 0 or not party.trays[tray].has_arrived() { return 0 }
  smoothstep(scent_range, scent_range * 0.4, distance(at, party.trays[tray].at))
}

// The tray that this guest would most like to go to. An asker who has given up on one is still
// hungry, but goes only to a tray that's in sight, or they would turn straight back.
pub fn tempting(party: Party, guest: GuestId) -> TrayId? {
  if not is_hungry(party, guest) { return none }
  at = party.guests[guest].at
  var best: TrayId? = none, strongest: F32 = 0
  for tray in 0..tray_count {
    if not has_appetite(party, guest) and party.is_screened(at, party.trays[tray].at) { continue }
    strength = scent(party, tray, at)
    if strength > strongest { (best, strongest) = (tray, strength) }
  }

  best
}

pub fn serve_and_eat(edit party: Party) {
  claim if full_mouths_are_quiet(old party) { full_mouths_are_quiet(party) }
  claim sends_nobody_home(old party, party)
  claim serves_nothing(old party.snacks, party.snacks)

  for tray in 0..tray_count {
    if party.trays[tray].has_arrived() and party.dice.chance(1.4 * beat_seconds) {
      hand_one_out(edit party, tray)
    }
  }

  for id in 0..guest_count {
    edit guest = party.guests[id]
    guest.appetite = saturate(guest.appetite + beat_seconds / 90)
    if party.snacks.in_hand[id] and guest.since_snack(party.time) > eating_seconds {
      party.snacks.eat(id)
      guest.appetite = 0
    }
  }
}

// The nearest hungry guest helps themselves, unless they're speaking or a screen is in the way. One
// who has asked for a snack goes first, or the crowd could empty the tray under their nose.
fn hand_one_out(edit party: Party, tray: TrayId) {
  claim if full_mouths_are_quiet(old party) { full_mouths_are_quiet(party) }
  claim serves_nothing(old party.snacks, party.snacks)

  from = party.trays[tray].at
  var taker: GuestId? = none, foremost = arms_reach
  for id, guest in party.guests {
    invariant if taker is some(chosen) { not party.circles.is_speaking(chosen) }

    if party.circles.is_speaking(id) or is_toasting(party, id) { continue }
    gap = distance(nearest_hand(party, id, from), from)
    if gap >= arms_reach or not is_hungry(party, id) or party.is_screened(from, guest.at) {
      continue
    }

    place_in_line = if has_asked_for_a_snack(party, id) { gap - arms_reach } else { gap }
    if place_in_line < foremost { (taker, foremost) = (id, place_in_line) }
  }

  if taker is some(id) and party.snacks.offer(tray, id) {
    party.guests[id].snack_from = from
    party.guests[id].snack_time = party.time
  }
}

fn has_asked_for_a_snack(party: Party, guest: GuestId) -> Bool {
  party.favors.open.any(favor => favor.wish == :snack and favor.asker.find(party) == guest)
}

// In a circle, snacks are passed around from whichever side is nearest.
fn nearest_hand(party: Party, guest: GuestId, tray_at: Vec2) -> Vec2 {
  ring = party.rings[party.circles.circle_of(guest) else return party.guests[guest].at]
  ring.center + (tray_at - ring.center).normalize_or_zero() * ring.radius
}
