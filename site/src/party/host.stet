// The viewer's hand in the room, and what it does there.
import shading { Vec2 }
import ../rules/ids { TrayId, tray_count }
import ./cabs
import ./easing { ease }
import ./host_promises
import ./marks { GuestMark }
import ./party { Party }
import ./room { distance, keep_inside }
import ./screen { Screen, screen_count }
import ./toast { tap_glass }
import ./trays { tray_radius }

// In meters a second. A screen that moved much faster would jump over guests and not sweep them.
const screen_speed: F32 = 20

// A screen that's held against a wall can creep on without end. It counts as at rest once a step
// moves it by less than this many meters, or after this many steps.
const slowest_creep: F32 = 0.0001
const longest_journey = 10_000

// A press within this many meters of a tray's middle is on the tray.
const tray_reach: F32 = tray_radius + 0.5

pub type Act =
  | take_tray(at: Vec2)
  | take_screen(at: Vec2)
  | move_to(at: Vec2)
  | let_go
  | tap_glass(at: Vec2)
  | switch_favors(is_on: Bool)
  | call_cab(guest: GuestMark)

pub type Holding = nothing | tray(TrayId) | screen(id: Size, grip: F32)

// A screen trails behind the hand, so it may still be on its way after it has been let go.
pub data Pull { grip: F32, toward: Vec2 }

pub data Hand {
  at: Vec2 = Vec2.zero(),
  holding: Holding = :nothing,
  pulls: [Pull?; screen_count] = [none; screen_count],
}

// A pause changes only which tray a press is on.
pub fn perform(edit party: Party, act: Act, is_paused: Bool = false) {
  claim host_promises.only_arranges_the_room(old party, party)
  claim host_promises.serves_only_the_tray_taken(old party, party, act)
  claim host_promises.only_the_switch_ends_favors(old party, party, act)
  claim host_promises.takes_only_a_fair_call(old party, party, act)
  claim host_promises.glass_agrees_with_look(old party, party, act)

  match act {
    :take_tray(at) => take_tray(edit party, at, is_paused)
    :take_screen(at) => take_screen(edit party, at)
    :move_to(at) => party.hand.at = at
    :let_go => party.hand.holding = :nothing
    :tap_glass(at) => tap_glass(edit party, at)
    :switch_favors(is_on) => if is_on { party.favors.turn_on() } else { party.favors.turn_off() }
    :call_cab(guest) => cabs.call(edit party, guest)
  }

  match party.hand.holding {
    :tray(tray) => party.trays[tray].goal = keep_inside(party.hand.at, tray_radius + 0.2)
    :screen(id, grip) => party.hand.pulls[id] = Pull { grip, toward: party.hand.at }
    :nothing => {}
  }
}

// A tray is filled whenever it's picked up.
fn take_tray(edit party: Party, at: Vec2, is_paused: Bool) {
  tray = tray_for(party, at, is_paused)
  party.snacks.refill(tray)
  (party.hand.at, party.hand.holding) = (at, :tray(tray))
}

// A press picks up the tray that's shown under it, or else sends for the emptiest.
fn tray_for(party: Party, at: Vec2, is_paused: Bool) -> TrayId {
  gaps = party.trays.map(tray => distance(tray.shown_at(is_paused), at))
  nearest_first = List.filled_by(tray_count, tray => TrayId(tray)).sorted_by(tray => gaps[tray])
  if gaps[nearest_first[0]] < tray_reach { return nearest_first[0] }
  nearest_first.min_by(tray => party.snacks.on_tray[tray]) else panic("there are trays")
}

// The hand takes the nearest part of the nearest screen, however far away that is.
fn take_screen(edit party: Party, at: Vec2) {
  all = List.filled_by(screen_count, id => id)
  id = all.min_by(id => party.screens[id].offset_of(at).length()) else return
  (party.hand.at, party.hand.holding) = (at, :screen(id, party.screens[id].grip_near(at)))
}

pub fn step(edit party: Party, seconds: F32) {
  for edit tray in party.trays { tray.at = tray.at.mix(tray.goal, ease(seconds, 12)) }
  for id in 0..screen_count {
    pull = party.hand.pulls[id] else continue
    has_stopped = pull.step(edit party.screens[id], seconds)
    if has_stopped and party.hand.holding != :screen(id, pull.grip) { party.hand.pulls[id] = none }
  }
}

// Returns true if the screen got no nearer, as it has either arrived or run into a wall.
fn Pull.step(self, edit screen: Screen, seconds: F32) -> Bool {
  gap = distance(screen.point(@grip), @toward)
  screen.pull(@grip, @toward, screen_speed * seconds)
  distance(screen.point(@grip), @toward) > gap - 0.001
}

// Where a screen that's on its way will come to rest, in steps of this length, if the host does
// nothing more. One that's still held goes on turning and sliding after it has met a wall.
pub fn resting_place(party: Party, id: Size, seconds: F32) -> Screen? {
  pull = try party.hand.pulls[id]
  is_held = party.hand.holding == :screen(id, pull.grip)
  var screen = party.screens[id]
  for _ in 0..longest_journey {
    before = copy screen
    has_stopped = pull.step(edit screen, seconds)
    if has_stopped and (not is_held or screen.distance_to(before) < slowest_creep) { break }
  }

  screen
}
