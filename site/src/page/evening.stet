// The party and its picture, kept in step with the viewer's clock.
import url
import ../draw/focus { Focus }
import ../draw/scene { Scene }
import ../party/host { Act }
import ../party/party { Party }
import ../party/promises

// Steps are all the same length, so that the evening goes the same way at any frame rate.
pub const step_seconds = 1.0 / 60.0

// A hidden tab gets no frames, and a slow machine gets few. Neither has to catch up by more than
// this many seconds in one frame.
const longest_leap = 0.27

// The rest of the page can change the party only by acts and steps, whose claims then cover it.
pub type Evening {
  pub readonly party: Party,
  pub readonly scene: Scene,
  // Starting a little way into a step keeps a 60 Hz screen from getting none and then two.
  unspent: F64 = step_seconds / 4.0,
}
  claim promises.full_mouths_are_quiet(@party)
  claim promises.named_guests_stay(@party)
  claim promises.snack_askers_stay_hungry(@party)
  claim promises.cab_has_its_guest(@party)
  // No step is left owing, to be taken in a pause.
  claim not (@unspent >= step_seconds)
  // Only steps change what anyone knows.
  claim every method {
    identical(@party.lore, old @party.lore) or is_some_steps_on(old @party, @party)
  }
  // The tally of snacks is never wound back.
  claim every method {
    @party.snacks.served >= old @party.snacks.served
      and @party.snacks.eaten >= old @party.snacks.eaten
  }

// An Int in an `any` has only 64 bits, and this one has no limit.
spec data Steps { count: Int }

spec fn is_some_steps_on(before: Party, after: Party) -> Bool {
  any steps: Steps {
    identical(after, promises.after_steps(before, F32(step_seconds), steps.count))
  }
}

// Nobody has moved, learned, eaten, joined or left a circle, or changed their name.
spec fn leaves_guests_alone(before: Party, after: Party) -> Bool {
  identical(after.guests, before.guests)
    and identical(after.lore, before.lore)
    and identical(after.circles, before.circles)
    and identical(after.roster, before.roster)
    and after.snacks.in_hand == before.snacks.in_hand
    and after.snacks.eaten == before.snacks.eaten
}

pub fn Evening.new(seed: Int) -> Evening {
  claim identical(result.party, Party(seed))

  party = Party(seed)
  Evening { scene: Scene(party), party }
}

pub fn Evening.perform(edit self, act: Act) {
  claim leaves_guests_alone(old @party, @party)

  host.perform(edit @party, act, is_paused: @scene.is_paused)
}

// The picture eases in the viewer's time, so that a lens still fades in while the party is paused.
pub fn Evening.advance(edit self, seconds: F64, pace: F64, focus: Focus) {
  // Time changes the party by whole steps, and in no other way.
  claim is_some_steps_on(old @party, @party)
  claim if pace == 0.0 and seconds.is_finite() { identical(@party, old @party) }

  @unspent = min(@unspent + seconds * pace, longest_leap)
  spec var steps = 0
  while @unspent >= step_seconds {
    invariant identical(@party, promises.after_steps(old @party, F32(step_seconds), steps))
    invariant if pace == 0.0 and seconds.is_finite() {
      steps == 0 and not (@unspent >= step_seconds)
    }

    spec steps += 1
    @party.step(F32(step_seconds))
    @unspent -= step_seconds
  }

  @scene.follow(@party, focus, F32(seconds * max(pace, 1.0)))
  @scene.set_paused(pace == 0.0, @party, F32(step_seconds))
}

// An address such as /?evening=7 asks for a particular evening.
pub fn seed_in(address: Str) -> Int? {
  parts = try url.parse(address)
  (try url.find_param(try parts.query, "evening")).to_int()
}
