// Why the party never ends. Now and then a weary guest goes home, and a newcomer walks in at the
// same door with a fresh story, which takes over the color of the oldest.
import shading { Vec2, vec2 }
import ../rules/ids { GuestId, StoryId, guest_count, guest_ids, story_count, story_ids }
import ./cabs { has_cab }
import ./guest { Guest }
import ./marks { GuestMark }
import ./party { Party }
import ./promises
import ./room { distance, door_reach, half_size }
import ./toast { is_toasting }
import ./wants { Wants }

pub const places = [
  vec2(0, -half_size.y),
  vec2(half_size.x, 0),
  vec2(0, half_size.y),
  vec2(-half_size.x, 0),
]

// These are in seconds. No farewell takes a guest who's wearing a young story.
const between_farewells = 40.0
const youth = 120.0

// A story's `number` counts all the stories of the evening, and gives it its title. Its `bringer`
// is the only record of who came in with it, and the first stories have none.
pub data Tale { number: Size, since: F64, bringer: GuestMark? = none }

pub data Doors {
  tales: List<Tale> = List.filled_by(story_count, number => Tale { number, since: -youth }),
  arrivals: Size = 0,
  next_farewell: F64 = 35.0,
} where tales.size == story_count

pub fn Doors.age_of(self, story: StoryId, now: F64) -> F64 { now - @tales[story].since }

// `arrival` counts the newcomers who came before this one.
pub data Newcomer { guest: GuestId, story: StoryId, arrival: Size }

// The guests who brought the stories that are going around, unless they've gone home since.
pub fn newcomers(party: Party) -> List<Newcomer> {
  story_ids.filter_map(story => {
    tale = party.doors.tales[story]
    Newcomer { guest: try tale.bringer?.find(party), story, arrival: tale.number - story_count }
  })
}

pub fn come_and_go(edit party: Party) {
  claim promises.arrives_only_at_a_door(old party, party)
  claim if promises.full_mouths_are_quiet(old party) { promises.full_mouths_are_quiet(party) }
  claim if promises.named_guests_stay(old party) { promises.named_guests_stay(party) }
  claim promises.farewells_keep_their_times(old party, party)
  claim promises.sends_home_only_the_chosen(old party, party)

  // A farewell never takes the cab's guest.
  claim every id in 0..guest_count {
    if has_cab(old party, id) and old party.guests[id].errand is not :go_home(_) {
      has_cab(party, id) and party.guests[id].errand is not :go_home(_)
    }
  }

  claim every guest in 0..guest_count {
    identical(party.guests[guest].at, promises.place_of(old party, party, guest))
  }

  claim every guest in 0..guest_count {
    every story in 0..story_count {
      party.lore.parts_heard(guest, story)
        == promises.parts_before_listening(old party, party, guest, story)
    }
  }

  if party.time > party.doors.next_farewell {
    party.doors.next_farewell = party.time + between_farewells
    send_home(edit party, places[party.dice.below(places.size)])
  }

  // If two guests reach their doors in one beat, the second waits for the next. A beat promises
  // at most one newcomer.
  for id in 0..guest_count {
    guest = party.guests[id]
    if guest.errand is :go_home(_) and door_beside(guest.at) is some(door) {
      if party.is_screened(guest.at, door) { continue }
      welcome(edit party, id, door)
      return
    }
  }
}

pub fn door_beside(at: Vec2) -> Vec2? {
  claim (result is not none) == any door in places { distance(at, door) < 1 }

  places.first_where(door => distance(at, door) < door_reach)
}

// Where a newcomer first stands.
pub fn just_inside(door: Vec2) -> Vec2 { door - door.normalize_or_zero() * 0.4 }

// Nobody leaves with a snack, so none is carried out of the room. The weariest guest leaves by this
// door, unless one who's offended goes in their place.
fn send_home(edit party: Party, door: Vec2) {
  free_to_go = guest_ids.filter(id => {
    has_news = party.guests[id].wearing is some(story) and is_young(party, story)
    has_floor = party.circles.is_speaking(id) or is_toasting(party, id)
    is_named = party.favors.names(marks.of_guest(party, id))
    not (has_news or has_floor or is_named or party.snacks.in_hand[id] or has_cab(party, id))
  })

  offended = party.favors.offenses.filter_map(offense => offense.guest.find(party))
  if offended.last_where(id => free_to_go.has(id)) is some(id) {
    return send_to_nearest_door(edit party, id)
  }

  weariest = free_to_go.min_by(id => {
    party.guests[id].wants.contentment() + distance(party.guests[id].at, door) / 10
  }) else return

  say_farewell(edit party, weariest, door)
}

pub fn send_to_nearest_door(edit party: Party, id: GuestId) {
  nearest =
    places.min_by(place => distance(party.guests[id].at, place)) else panic("there are doors")
  say_farewell(edit party, id, nearest)
}

fn say_farewell(edit party: Party, id: GuestId, door: Vec2) {
  party.circles.leave(id)
  party.guests[id].set_off(:go_home(door))
}

fn is_young(party: Party, story: StoryId) -> Bool { party.doors.age_of(story, party.time) < youth }

// The newcomer takes over the id of the guest who left, and with it their friends, but gets a new
// number. So does their story.
fn welcome(edit party: Party, id: GuestId, door: Vec2) {
  story: StoryId = party.doors.arrivals % story_count
  forget(edit party, story)
  party.lore.admit(id, story)
  party.roster.name_newcomer(id, party.doors.arrivals)

  inward = -door.normalize_or_zero()
  party.guests[id] = Guest {
    number: guest_count + party.doors.arrivals,
    at: just_inside(door),
    facing: inward,
    wearing: story,
    chattiness: 1.5,
    wants: Wants { turn: 0.7 },
    errand: :stroll(door + inward * 4),
  }

  bringer = marks.of_guest(party, id)
  edit doors = party.doors
  doors.tales[story] = Tale { number: story_count + doors.arrivals, since: party.time, bringer }
  doors.arrivals += 1
}

// Its wearers change into the freshest story that they have left, and its tellers make small talk.
fn forget(edit party: Party, stale: StoryId) {
  party.lore.forget(stale)
  for id in 0..guest_count {
    if party.guests[id].wearing == stale { party.guests[id].wearing = freshest_known(party, id) }
    if party.guests[id].learning == stale { party.guests[id].learning = none }
  }

  for edit ring in party.rings {
    if ring.story == stale { ring.story = none }
  }
}

fn freshest_known(party: Party, guest: GuestId) -> StoryId? {
  party.lore.known_to(guest).max_by(story => party.doors.tales[story].number)
}
