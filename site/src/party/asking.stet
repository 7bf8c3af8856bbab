// Who asks the next favor, and for what.
import ../rules/ids { GuestId, StoryId, guest_ids, story_ids }
import ./cabs { has_cab }
import ./favors { Kind, Wish }
import ./marks
import ./party { Party }
import ./promises
import ./room { distance }
import ./trays { is_hungry, tempting }

// The oldest stories may soon be retired, so nobody asks for them.
const freshest_count = 6

// These are in meters from the asker. The first two are for a story's nearest wearer.
const least_gap_to_wearer: F32 = 12
const most_gap_to_wearer: F32 = 25
const least_gap_to_bore: F32 = 5
const most_gap_to_bore: F32 = 10

data Request { asker: GuestId, wish: Wish }

pub fn ask_when_due(edit party: Party) {
  claim identical(party, Party { ..old party, favors: party.favors })
  claim if promises.named_guests_stay(old party) { promises.named_guests_stay(party) }

  if not party.favors.is_time_to_ask() { return }
  request = next_request(party) else return party.favors.skip_asking()
  party.favors.ask(marks.of_guest(party, request.asker), request.wish)
}

// It rolls a copy of the dice, so that asking changes nothing else in the evening.
fn next_request(party: Party) -> Request? {
  claim if result is some(request) {
    can_be_named(party, request.asker) and names_freely(party, request.wish)
  }

  var kind = party.favors.turn, dice = copy party.dice
  for _ in Kind.all {
    fitting = requests_of(party, kind)
    if not fitting.is_empty() { return fitting[dice.below(fitting.size)] }
    kind = kind.next()
  }

  none
}

fn requests_of(party: Party, kind: Kind) -> List<Request> {
  claim every request in result {
    can_be_named(party, request.asker) and names_freely(party, request.wish)
  }

  available = guest_ids.filter(id => can_be_named(party, id))
  willing = available.filter(id => not party.favors.has_offended(marks.of_guest(party, id)))
  willing.flat_map(asker => {
    wishes_of(party, asker, kind, available).map(wish => Request { asker, wish })
  })
}

fn can_be_named(party: Party, id: GuestId) -> Bool {
  party.circles.circle_of(id) is not none
    and party.guests[id].errand is not :go_home(_)
    and not has_cab(party, id)
    and not party.favors.names(marks.of_guest(party, id))
}

spec fn names_freely(party: Party, wish: Wish) -> Bool {
  if wish is :shelter(bore) {
    promises.is_staying(party, bore) and not party.favors.names(bore)
  }
}

fn wishes_of(party: Party, asker: GuestId, kind: Kind, others: [GuestId]) -> List<Wish> {
  claim if others.all(id => can_be_named(party, id)) {
    every wish in result { names_freely(party, wish) }
  }

  match kind {
    :snack => if is_hungry(party, asker) and tempting(party, asker) is none { [:snack] } else { [] }
    :story => story_ids
      .filter(story => would_ask_for(party, asker, story))
      .map(story => Wish.story(marks.of_story(party, story)))
    :shelter => others
      .filter(other => is_bore_to(party, asker, other))
      .map(bore => Wish.shelter(marks.of_guest(party, bore)))
  }
}

fn would_ask_for(party: Party, asker: GuestId, story: StoryId) -> Bool {
  tales = party.doors.tales
  is_fresh = tales.count(tale => tale.number > tales[story].number) < freshest_count
  if not is_fresh or party.lore.parts_heard(asker, story) > 0 { return false }
  gaps = party.guests.filter_map(guest => {
    if guest.wearing == story { distance(guest.at, party.guests[asker].at) } else { none }
  })

  gaps.any(gap => gap <= most_gap_to_wearer) and gaps.all(gap => gap >= least_gap_to_wearer)
}

fn is_bore_to(party: Party, asker: GuestId, other: GuestId) -> Bool {
  (here, there) = (party.guests[asker].at, party.guests[other].at)
  party.circles.circle_of(other) != party.circles.circle_of(asker)
    and least_gap_to_bore <= distance(here, there) <= most_gap_to_bore
    and not party.is_screened(here, there)
}
