// Guests leave circles that don't suit them, look for better ones, and start their own.
import shading { Vec2, smoothstep }
import ../rules/circles { most_members }
import ../rules/ids { CircleId, GuestId, guest_count }
import ./carpet { inviting_spot }
import ./guest { Errand }
import ./party { Party, beat_seconds }
import ./promises { full_mouths_are_quiet, sends_nobody_home }
import ./ring { Ring, radius_for }
import ./room { distance, keep_inside }
import ./toast { is_hushed, is_toasting }
import ./trays { scent, tempting }
import ./wants { friends_of }

// It would be rude to walk off any sooner than this many seconds after arriving.
const polite_stay: F32 = 8

// A guest who hasn't reached a door or a tray in this many seconds finds it blocked, and gives up.
const longest_errand: F32 = 30

pub fn mingle(edit party: Party) {
  claim if full_mouths_are_quiet(old party) { full_mouths_are_quiet(party) }
  claim sends_nobody_home(old party, party)

  for id in 0..guest_count {
    if is_hushed(party, party.guests[id].at) or is_toasting(party, id) { continue }
    party.guests[id].settled += beat_seconds
    match party.circles.circle_of(id) {
      some(circle) => if wants_to_leave(edit party, id, circle) { walk_off(edit party, id) }
      none => wander(edit party, id)
    }
  }
}

fn wants_to_leave(edit party: Party, id: GuestId, circle: CircleId) -> Bool {
  guest = party.guests[id]
  if party.circles.size_of(circle) == 1 or is_cut_off(party, guest.at, circle) { return true }
  if guest.settled < polite_stay or party.circles.is_speaking(id) { return false }
  restlessness = smoothstep(0.55, 1, guest.wants.strongest())
  temptation = if tempting(party, id) is some(tray) { scent(party, tray, guest.at) } else { 0 }
  party.dice.chance((restlessness * 0.12 + temptation * 0.025) * beat_seconds)
}

fn is_cut_off(party: Party, at: Vec2, circle: CircleId) -> Bool {
  party.is_screened(at, party.rings[circle].center)
}

// A guest takes a few steps away before they look around, so that they seldom turn straight back.
fn walk_off(edit party: Party, id: GuestId) {
  party.circles.leave(id)
  edit guest = party.guests[id]
  guest.set_off(:stroll(keep_inside(guest.at + guest.seat * 3, 2)))
}

fn wander(edit party: Party, id: GuestId) {
  claim sends_nobody_home(old party, party)

  if party.guests[id].errand is :fetch(_) and party.guests[id].settled >= longest_errand {
    party.guests[id].appetite = 0
  }

  guest = party.guests[id]
  is_done = match guest.errand {
    :stroll(to) => distance(guest.at, to) < 1 or guest.settled > 6
    :join(circle) => guest.settled > 15 or not has_room(party, circle)
    :fetch(_) => true
    :go_home(_) => if guest.settled < longest_errand { return } else { true }
  }

  if tempting(party, id) is some(tray) {
    // Turning to another tray doesn't renew a guest's patience.
    if guest.errand is :fetch(_) {
      party.guests[id].errand = :fetch(tray)
    } else {
      party.guests[id].set_off(:fetch(tray))
    }
  } else if is_done {
    errand = choose_errand(edit party, id)
    party.guests[id].set_off(errand)
  } else if guest.errand is :join(circle) and has_reached(party, guest.at, circle) {
    take_part(edit party, id, circle)
  } else if companion_for(party, id) is some(other) {
    _ = start_circle(edit party, [id, other])
  }
}

fn has_reached(party: Party, at: Vec2, circle: CircleId) -> Bool {
  party.rings[circle].gap_to(at) < 0 and not is_cut_off(party, at, circle)
}

fn has_room(party: Party, circle: CircleId) -> Bool {
  0 < party.circles.size_of(circle) < most_members
}

// Fresh faces are a relief in themselves, so a guest gives a new circle a fair chance.
pub fn take_part(edit party: Party, id: GuestId, circle: CircleId) {
  if not party.circles.join(id, circle) { return }
  edit guest = party.guests[id]
  guest.seat = (guest.at - party.rings[circle].center).normalize_or_zero()
  guest.settled = 0
  guest.wants.news *= 0.5
  guest.wants.friend *= 0.7
  guest.wants.quiet *= 0.3
}

pub fn start_circle(edit party: Party, members: [GuestId]) -> CircleId? {
  id = try party.circles.vacant()
  var center = Vec2.zero()
  for member in members { center += party.guests[member].at / F32(members.size) }
  party.rings[id] = Ring { center, radius: radius_for(members.size), turn_left: 1.5 }
  for member in members { take_part(edit party, member, id) }
  id
}

// Two guests who meet on open floor stop to talk, unless one has only just set off.
fn companion_for(party: Party, id: GuestId) -> GuestId? {
  at = party.guests[id].at
  if party.circles.occupied().any(circle => party.rings[circle].gap_to(at) < 1.5) { return none }
  for other, guest in party.guests {
    is_free = other != id
      and party.circles.circle_of(other) is none
      and guest.errand is :stroll(_) | :join(_)
      and guest.settled > 1
    if not is_free or distance(guest.at, at) > 2 { continue }
    if not party.is_screened(at, guest.at) { return other }
  }

  none
}

fn choose_errand(edit party: Party, id: GuestId) -> Errand {
  claim result is not :go_home(_)

  guest = copy party.guests[id]

  // A guest with a snack lingers near the tray, which is how new circles form around one.
  if party.snacks.in_hand[id] and guest.since_snack(party.time) < 4 {
    return :stroll(keep_inside(guest.at + (guest.at - guest.snack_from).normalize_or_zero() * 3, 2))
  }

  // If no circle appeals, they try a spot that the carpet remembers, or else go anywhere.
  anywhere = keep_inside(guest.at + party.dice.heading() * 7, 3)
  var best = Errand.stroll(inviting_spot(party, guest.at) else anywhere), most: F32 = 0.05
  for circle in party.circles.occupied() {
    if not has_room(party, circle) { continue }
    appeal = appeal_of(party, id, circle) + party.dice.between(0, 0.3)
    if appeal > most { (best, most) = (:join(circle), appeal) }
  }

  best
}

// A guest judges a circle by what can be seen of it: its colors, its faces, its size and its din.
fn appeal_of(party: Party, id: GuestId, circle: CircleId) -> F32 {
  (guest, ring, members) =
    (party.guests[id], party.rings[circle], party.circles.all[circle].members)
  has_news = members.any(member => {
    party.guests[member].wearing is some(story) and not party.lore.knows(id, story)
  })

  has_friend = friends_of(id).any(friend => party.circles.circle_of(friend) == circle)

  (if has_news { 0.2 + guest.wants.news } else { 0 })
    + (if has_friend { 0.2 + guest.wants.friend * 1.5 } else { 0 })
    + guest.wants.turn * (1 - F32(members.size) / 7)
    - ring.power * (0.03 + guest.wants.quiet * 0.2)
    - distance(guest.at, ring.center) / 13
}
