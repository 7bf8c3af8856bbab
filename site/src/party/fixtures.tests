// What the other tests share: small parties in which only a few guests matter, and ways to arrange
// and play any party.
import math { tau }
import shading { Vec2, direction, vec2 }
import ../page/evening { step_seconds }
import ../rules/ids { CircleId, GuestId, TrayId, guest_count, tray_count }
import ./dice { Dice }
import ./doors { Doors, Newcomer }
import ./favors { Favor, Wish }
import ./guest { Guest }
import ./guest_book { Outcome }
import ./marks
import ./party { Party, beat_seconds }
import ./ring { Ring, radius_for }
import ./screen
import ./trays { Tray }

pub const page_step = F32(step_seconds)

// The party's clock has run for this many seconds by the opening.
const warm_up = 30.0

// Everyone knows no stories, and waits in one corner on a stroll that never ends. The screens
// and the empty trays are stacked in the opposite corner.
pub fn empty_floor() -> Party {
  corner = vec2(-28, -19)
  waiting = Guest { at: corner, errand: :stroll(corner * 2), settled: -1000 }
  screens = [screen.standing(25, 19.5, 0); screen.screen_count]
  trays = List.filled(tray_count, Tray { at: -corner, goal: -corner })
  Party {
    trays,
    doors: Doors { next_farewell: 1e9 },
    dice: Dice(1),
    guests: List.filled(guest_count, waiting),
    screens,
  }
}

// Stands `size` guests in a circle, with ids from `first` up, and that guest on its right.
pub fn add_circle(edit party: Party, first: GuestId, size: Size, center: Vec2) -> CircleId {
  id = party.circles.vacant() else panic("no test needs that many circles")
  party.rings[id] = Ring { center, radius: radius_for(size) }
  for place in 0..size {
    seat = direction(tau * F32(place) / F32(size))
    party.guests[first + place] = Guest { at: center + seat * radius_for(size), seat }
    _ = party.circles.join(first + place, id)
  }

  id
}

// The tray stands there at once, with whatever is on it.
pub fn set_tray(edit party: Party, tray: TrayId, at: Vec2) {
  party.trays[tray] = Tray { at, goal: at }
}

pub fn set_full_tray(edit party: Party, tray: TrayId, at: Vec2) {
  set_tray(edit party, tray, at)
  party.snacks.refill(tray)
}

// The guest is about to go out. The doors take turns, so that newcomers don't come in on top of one
// another.
pub fn stand_at_a_door(edit party: Party, id: GuestId) {
  door = doors.places[party.doors.arrivals % doors.places.size]
  party.circles.leave(id)
  party.guests[id].at = door
  party.guests[id].set_off(:go_home(door))
}

// The guest goes out, and a newcomer takes their place at once.
pub fn replace_guest(edit party: Party, id: GuestId) {
  stand_at_a_door(edit party, id)
  doors.come_and_go(edit party)
}

pub fn latest_newcomer(party: Party) -> Newcomer? {
  doors.newcomers(party).max_by(newcomer => newcomer.arrival)
}

// This takes one step for each beat, which is quick.
pub fn run_for(edit party: Party, seconds: Int) {
  for _ in 0..seconds * 4 { party.step(beat_seconds) }
}

// A numbered evening goes as it does on the page only in the page's steps, which these two take.
pub fn play_steps(edit party: Party, steps: Int) {
  for _ in 0..steps { party.step(page_step) }
}

pub fn play_until(edit party: Party, seconds: F64) {
  while since_opening(party) < seconds - 0.001 { party.step(page_step) }
}

pub fn since_opening(party: Party) -> F64 { party.time - warm_up }

// Winds the favors' clock on to the next asking, and has this guest ask.
pub fn ask(edit party: Party, asker: GuestId, wish: Wish) -> Favor {
  while not party.favors.is_time_to_ask() { _ = party.favors.pass_beat([], []) }
  party.favors.ask(marks.of_guest(party, asker), wish)
  party.favors.open.last() else panic("one has just been asked")
}

// It's none while the favor is open.
pub fn outcome_of(party: Party, favor: Favor) -> Outcome? {
  party.favors.book.latest.first_where(ending => ending.favor == favor)?.outcome
}

// Winds the favors' clock on until every open one has been missed.
pub fn miss_all(edit party: Party) {
  while not party.favors.open.is_empty() { _ = party.favors.pass_beat([], []) }
}
