// What time may do to the stories, the snacks, the favors and the cab, as `Party` and `Evening`
// claim. None of it is run. `before` and `after` are the same party, on either side of the beat.
import shading { Vec2 }
import ../rules/ids { GuestId, StoryId, guest_count, story_count, tray_count }
import ../rules/snacks { Snacks }
import ../rules/stories { Lore, parts_per_story, room_hum }
import ./acoustics { Voice }
import ./doors { door_beside, just_inside }
import ./favors { Favor }
import ./marks { GuestMark }
import ./party { Party }
import ./screen { Screen }
import ./trays { is_hungry }

// A guest gains one part of a story if it's audible and they aren't speaking. Apart from that, and
// from a newcomer's arrival, everyone knows just what they knew.
pub spec fn learns_by_hearing(before: Party, after: Party) -> Bool {
  every guest in 0..guest_count {
    every story in 0..story_count {
      ear = place_of(before, after, guest)
      hears = not after.circles.is_speaking(guest)
        and is_audible(story, ear, after.voices, before.screens, after.lore)
      after.lore.parts_heard(guest, story)
        == one_more_if(hears, parts_before_listening(before, after, guest, story))
    }
  }
}

pub spec fn one_more_if(hears: Bool, parts: Int) -> Int {
  if hears { min(parts + 1, parts_per_story) } else { parts }
}

// Someone who knows the story is telling it, louder at this ear than the hum and all the other
// voices together.
pub spec fn is_audible(
  story: StoryId,
  ear: Vec2,
  voices: [Voice],
  screens: [Screen],
  lore: Lore,
) -> Bool {
  total = room_hum + voices.sum(voice => Int(voice.loudness_at(ear, screens)))
  any voice in voices {
    voice.story == story
      and lore.knows(voice.teller, story)
      and voice.loudness_at(ear, screens) > total - voice.loudness_at(ear, screens)
  }
}

// The voices are those of the circles' speakers. Each comes from where its speaker stands, and
// tells their circle's story.
pub spec fn only_speakers_sound(before: Party, after: Party) -> Bool {
  is_one_for_each_speaker(after.voices, after) and every voice in after.voices {
    identical(voice.at, place_of(before, after, voice.teller)) and is_circles_story(voice, after)
  }
}

pub spec fn is_one_for_each_speaker(voices: [Voice], party: Party) -> Bool {
  every guest in 0..guest_count {
    voices.count(voice => voice.teller == guest)
      == (if party.circles.is_speaking(guest) { 1 } else { 0 })
  }
}

pub spec fn is_circles_story(voice: Voice, party: Party) -> Bool {
  party.circles.circle_of(voice.teller) is some(id) and voice.story == party.rings[id].story
}

// At most one newcomer arrives, in the place of a guest who was at a door with no screen between,
// and retires the oldest story. The two of them get new numbers, the newcomer's name isn't that of
// the guest who left, and every other guest and story keeps its own.
pub spec fn arrives_only_at_a_door(before: Party, after: Party) -> Bool {
  count = before.doors.arrivals
  is_counted = match arrival(before, after) {
    none => after.doors.arrivals == count
    some((newcomer, fresh)) => after.doors.arrivals == count + 1
      and door_beside(before.guests[newcomer].at) is some(door)
      and not before.is_screened(before.guests[newcomer].at, door)
      and fresh == count % story_count
  }

  guests_are_numbered = every guest in 0..guest_count {
    is_new = arrival(before, after)?.0 == guest
    after.guests[guest].number
      == (if is_new { guest_count + count } else { before.guests[guest].number })
  }

  guests_are_named = every guest in 0..guest_count {
    is_new = arrival(before, after)?.0 == guest
    (after.roster.name_of(guest) != before.roster.name_of(guest)) == is_new
  }

  stories_are_numbered = every story in 0..story_count {
    is_new = arrival(before, after)?.1 == story
    after.doors.tales[story].number
      == (if is_new { story_count + count } else { before.doors.tales[story].number })
  }

  is_counted and guests_are_numbered and guests_are_named and stories_are_numbered
}

// The guest who has walked in, and the story that they brought.
spec fn arrival(before: Party, after: Party) -> (GuestId, StoryId)? {
  if after.doors.arrivals == before.doors.arrivals { return none }
  fresh = StoryId(before.doors.arrivals % story_count)
  after.doors.tales[fresh].bringer?.find(after).map(newcomer => (newcomer, fresh))
}

// A newcomer knows the story that they bring and no other, and nobody else knows any of it.
pub spec fn parts_before_listening(
  before: Party,
  after: Party,
  guest: GuestId,
  story: StoryId,
) -> Int {
  match arrival(before, after) {
    some((newcomer, fresh)) if guest == newcomer => if story == fresh { parts_per_story } else { 0 }
    some((_, fresh)) if story == fresh => 0
    else => before.lore.parts_heard(guest, story)
  }
}

// Guests speak and listen before they move, so this is where they stood, or where they came in.
pub spec fn place_of(before: Party, after: Party, guest: GuestId) -> Vec2 {
  at = before.guests[guest].at
  if arrival(before, after)?.0 == guest and door_beside(at) is some(door) {
    just_inside(door)
  } else {
    at
  }
}

// Only the host serves snacks. Otherwise they go one way, from trays to hands to mouths.
pub spec fn serves_nothing(before: Snacks, after: Snacks) -> Bool {
  after.served == before.served
    and after.eaten >= before.eaten
    and every tray in 0..tray_count { after.on_tray[tray] <= before.on_tray[tray] }
}

// Nobody who's holding a snack has the floor.
pub spec fn full_mouths_are_quiet(party: Party) -> Bool {
  every guest in 0..guest_count {
    not (party.snacks.in_hand[guest] and party.circles.is_speaking(guest))
  }
}

// A beat grants just those open favors whose own askers have what they asked for. It ends the
// others only if their story is gone or their time is up.
pub spec fn ends_favors_fairly(before: Party, after: Party) -> Bool {
  (was, now) = (before.favors, after.favors)
  now.now == was.now + 1
    and now.book.granted == was.book.granted + was.open.count(favor => has_got(after, favor))
    and now.book.withdrawn
      == was.book.withdrawn + was.open.count(favor => has_lost_story(after, favor))
    and every favor in was.open {
      now.open.has(favor)
        == not (has_got(after, favor) or has_lost_story(after, favor) or favor.due <= now.now)
    }
}

pub spec fn has_got(party: Party, favor: Favor) -> Bool {
  favor.asker.find(party) is some(asker) and match favor.wish {
    :snack => party.snacks.in_hand[asker]
    :story(mark) =>
      mark.find(party) is some(story) and party.lore.parts_heard(asker, story) == parts_per_story
    :shelter(_) => party.shelters.get(favor.number) is some(seconds) and seconds >= 10.0
  }
}

pub spec fn has_lost_story(party: Party, favor: Favor) -> Bool {
  favor.wish is :story(mark) and mark.find(party) is none
}

// Whoever is named in an open favor is in the room under that name, isn't on their way home, and
// has no cab.
pub spec fn named_guests_stay(party: Party) -> Bool {
  every favor in party.favors.open {
    is_staying(party, favor.asker) and if favor.wish is :shelter(bore) { is_staying(party, bore) }
  }
}

pub spec fn is_staying(party: Party, guest: GuestMark) -> Bool {
  guest.find(party) is some(id)
    and guest == marks.of_guest(party, id)
    and party.guests[id].errand is not :go_home(_)
    and party.cab.passenger()?.find(party) != id
}

// Whoever has an open favor for a snack either wants one or is holding one.
pub spec fn snack_askers_stay_hungry(party: Party) -> Bool {
  every favor in party.favors.open {
    if favor.wish == :snack {
      favor.asker.find(party) is some(id) and (is_hungry(party, id) or party.snacks.in_hand[id])
    }
  }
}

// Nobody has set off for home.
pub spec fn sends_nobody_home(before: Party, after: Party) -> Bool {
  every id in 0..guest_count {
    if after.guests[id].errand is :go_home(_) { before.guests[id].errand is :go_home(_) }
  }
}

// While a call lasts, its guest is in the room. Nothing else has sent them home ahead of the cab.
pub spec fn cab_has_its_guest(party: Party) -> Bool {
  if party.cab.passenger() is some(guest) {
    guest.find(party) is some(id)
      and if party.cab is :called(_) { party.guests[id].errand is not :go_home(_) }
  }
}

// A beat makes no call, and passes none on to another guest. One that has sent its guest off never
// starts over.
pub spec fn keeps_to_the_call(before: Party, after: Party) -> Bool {
  after.cab == before.cab or match before.cab {
    :called(guest) => after.cab == :waiting(guest) or after.cab == :given_up(guest)
    :waiting(guest) => after.cab == :given_up(guest) or after.cab == :idle
    :idle | :given_up(_) => false
  }
}

// Apart from the guest whose cab has been called, at most one sets off, and only when a farewell is
// due. A newcomer never does in the beat when they arrive.
pub spec fn sends_home_only_the_chosen(before: Party, after: Party) -> Bool {
  every id in 0..guest_count {
    if leaves_without_a_cab(before, after, id) {
      after.time > before.doors.next_farewell and every other in 0..guest_count {
        other == id or not leaves_without_a_cab(before, after, other)
      }
    }
  }
    and if arrival(before, after) is some((newcomer, _)) {
      after.guests[newcomer].errand is not :go_home(_)
    }
}

// A guest who's beside a door may set off and be replaced in the same beat.
pub spec fn leaves_without_a_cab(before: Party, after: Party, id: GuestId) -> Bool {
  before.guests[id].errand is not :go_home(_)
    and (after.guests[id].errand is :go_home(_) or arrival(before, after)?.0 == id)
    and not (before.cab is :called(guest) and guest.find(before) == id)
}

// Cab or no cab, a farewell that's due puts the next 40 seconds on, and nothing else moves it.
pub spec fn farewells_keep_their_times(before: Party, after: Party) -> Bool {
  due = before.doors.next_farewell
  identical(after.doors.next_farewell, if after.time > due { after.time + 40.0 } else { due })
}

// All that a beat promises of the cab.
pub spec fn runs_the_cab_fairly(before: Party, after: Party) -> Bool {
  farewells_keep_their_times(before, after)
    and if cab_has_its_guest(before) {
      cab_has_its_guest(after)
        and keeps_to_the_call(before, after)
        and sends_home_only_the_chosen(before, after)
    }
}

// The party after this many steps of one length, with nothing else done to it.
pub spec fn after_steps(party: Party, seconds: F32, count: Int) -> Party {
  if count <= 0 { party } else { after_step(after_steps(party, seconds, count - 1), seconds) }
}

fn after_step(take party: Party, seconds: F32) -> Party {
  party.step(seconds)
  party
}
