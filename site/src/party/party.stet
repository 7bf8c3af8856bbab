// The whole party. The modules beside this one each move a part of it on.
import shading { Vec2 }
import ../rules/circles { Circles }
import ../rules/ids { GuestId, circle_count, guest_count, guest_ids, story_count }
import ../rules/roster { Roster }
import ../rules/snacks { Snacks }
import ../rules/stories { Lore }
import ./acoustics { Voice }
import ./asking
import ./budding
import ./cabs { Cab }
import ./carpet { Rosette, Star }
import ./dice { Dice }
import ./doors { Doors }
import ./drifting
import ./favors { Favors }
import ./granting
import ./guest { Guest }
import ./host { Hand }
import ./listening
import ./mingling
import ./opening
import ./promises
import ./ring { Ring }
import ./room { distance }
import ./screen { Screen, screen_count }
import ./seating
import ./talk
import ./toast { Toast }
import ./trays { Tray }
import ./walking
import ./wants

// Bodies move at every step, but guests only listen and make up their minds once in each beat.
pub const beats_a_second = 4
pub const beat_seconds = 1 / F32(beats_a_second)

// The party is well under way by the time that the viewer arrives.
const beats_before_opening = 120

pub data Party {
  circles: Circles = Circles(),
  lore: Lore = Lore(),
  snacks: Snacks = Snacks(),
  roster: Roster = Roster(),
  guests: List<Guest> = List.filled(guest_count, Guest { at: Vec2.zero() }),
  rings: List<Ring> = List.filled(circle_count, Ring {}),
  voices: List<Voice> = [],
  screens: [Screen; screen_count] = screen.at_first(),
  trays: List<Tray> = trays.at_first(),
  hand: Hand = Hand {},
  toast: Toast? = none,
  carpet: List<Rosette> = [],
  stars: List<Star> = [],
  doors: Doors = Doors {},
  cab: Cab = :idle,
  favors: Favors = Favors(beats_before_opening),
  // For how many unbroken seconds each asker has had shelter, by the number of their favor.
  shelters: Map<Size, F64> = Map(),
  dice: Dice,
  time: F64 = 0.0,
  since_beat: F32 = 0,
} where guests.size == guest_count and rings.size == circle_count

pub fn Party.new(seed: Int) -> Party {
  // Before the viewer arrives, the guests learn only what those first steps teach them.
  spec warmed_up = promises.after_steps(opening.full_room(seed), beat_seconds, beats_before_opening)
  claim identical(result, Party { ..warmed_up, snacks: result.snacks })
  claim promises.full_mouths_are_quiet(result) and promises.named_guests_stay(result)
  claim result.cab == :idle

  var party = opening.full_room(seed)
  for done in 0..beats_before_opening {
    invariant identical(party, promises.after_steps(opening.full_room(seed), beat_seconds, done))
    invariant promises.named_guests_stay(party) and party.cab == :idle

    party.step(beat_seconds)
  }

  party.snacks.refill(0)
  party
}

// A step may be as long as a beat, but no longer.
pub fn Party.step(edit self, seconds: F32) {
  // What anyone knows changes only in a beat, and then just as promises.stet says.
  spec has_beat = old @since_beat + seconds >= beat_seconds
  claim if has_beat { promises.learns_by_hearing(old self, self) }
  claim if has_beat { promises.only_speakers_sound(old self, self) }
  claim if has_beat { promises.arrives_only_at_a_door(old self, self) }
  claim if not has_beat {
    identical(@lore, old @lore)
      and identical(@doors, old @doors)
      and identical(@roster, old @roster)
  }

  claim promises.serves_nothing(old @snacks, @snacks)
  claim if promises.full_mouths_are_quiet(old self) { promises.full_mouths_are_quiet(self) }
  claim if has_beat {
    promises.ends_favors_fairly(old self, self)
  } else {
    identical(@favors, old @favors)
  }

  claim if promises.named_guests_stay(old self) { promises.named_guests_stay(self) }
  claim if has_beat {
    promises.runs_the_cab_fairly(old self, self)
  } else {
    @cab == old @cab and promises.sends_nobody_home(old self, self)
  }

  claim if promises.cab_has_its_guest(old self) { promises.cab_has_its_guest(self) }

  @time += seconds
  @since_beat += seconds
  granting.time_shelters(edit self, seconds)
  if @since_beat >= beat_seconds {
    @since_beat -= beat_seconds
    @beat()
  }

  host.step(edit self, seconds)
  toast.step(edit self, seconds)
  walking.step(edit self, seconds)
}

fn Party.beat(edit self) {
  claim promises.learns_by_hearing(old self, self)
  claim promises.only_speakers_sound(old self, self)
  claim promises.arrives_only_at_a_door(old self, self)
  claim promises.serves_nothing(old @snacks, @snacks)
  claim if promises.full_mouths_are_quiet(old self) { promises.full_mouths_are_quiet(self) }
  claim promises.ends_favors_fairly(old self, self)
  claim if promises.named_guests_stay(old self) { promises.named_guests_stay(self) }
  claim promises.runs_the_cab_fairly(old self, self)

  doors.come_and_go(edit self)
  cabs.send_off(edit self)
  prove if promises.cab_has_its_guest(old self) {
    promises.sends_home_only_the_chosen(old self, self)
  }

  @make_up_minds()
  cabs.end_call(edit self)
  prove promises.runs_the_cab_fairly(old self, self)
  @voices = talk.voices(self)

  // So far, only a newcomer has changed what anyone knows or where anyone stands.
  prove every guest in 0..guest_count {
    every story in 0..story_count {
      @lore.parts_heard(guest, story)
        == promises.parts_before_listening(old self, self, guest, story)
    }
  }

  prove every guest in 0..guest_count {
    identical(@guests[guest].at, promises.place_of(old self, self, guest))
  }

  listening.listen(edit self)
  prove promises.learns_by_hearing(old self, self)
  @take_stock()
}

// A new behavior belongs here or in `take_stock`, whose claims are all that the beat relies on.
fn Party.make_up_minds(edit self) {
  claim is_undisturbed(old self, self)
  claim promises.serves_nothing(old @snacks, @snacks)
  claim if promises.full_mouths_are_quiet(old self) { promises.full_mouths_are_quiet(self) }
  claim identical(@favors, old @favors) and promises.sends_nobody_home(old self, self)

  trays.serve_and_eat(edit self)
  mingling.mingle(edit self)
  budding.bud_and_merge(edit self)
  drifting.drift(edit self)
  seating.arrange(edit self)
  talk.take_turns(edit self)
  toast.keep_silence(edit self)
}

// This comes after the listening, so it's too late to change who spoke or what they told.
fn Party.take_stock(edit self) {
  claim is_undisturbed(old self, self)
  claim promises.serves_nothing(old @snacks, @snacks)
  claim identical(@circles, old @circles) and identical(@voices, old @voices)
  claim every id in 0..circle_count { @rings[id].story == old @rings[id].story }
  claim promises.ends_favors_fairly(old self, self)
  claim if promises.named_guests_stay(old self) { promises.named_guests_stay(self) }
  claim promises.sends_nobody_home(old self, self)

  talk.adjust_voices(edit self)
  wants.grow(edit self)
  carpet.remember(edit self)
  granting.settle(edit self)
  asking.ask_when_due(edit self)
}

// Nobody has learned anything, come or gone, and no guest or screen has moved.
spec fn is_undisturbed(before: Party, after: Party) -> Bool {
  identical(after.lore, before.lore)
    and identical(after.doors, before.doors)
    and identical(after.roster, before.roster)
    and identical(after.screens, before.screens)
    and every id in 0..guest_count {
      after.guests[id].number == before.guests[id].number
        and identical(after.guests[id].at, before.guests[id].at)
    }
}

pub fn Party.is_screened(self, from: Vec2, to: Vec2) -> Bool {
  @screens.any(screen => screen.blocks(from, to))
}

// Whom a tap here is meant for, with any tool: the guest whose gown is at this place, or near it.
pub fn Party.guest_at(self, at: Vec2) -> GuestId? {
  gaps = @guests.map(guest => distance(guest.middle_of_gown(), at))
  nearest = try guest_ids.min_by(id => gaps[id])
  if gaps[nearest] < 1.2 { nearest } else { none }
}
