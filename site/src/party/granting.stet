// Watches for what each asker wants, and ends their favors.
import shading { Vec2 }
import ../rules/ids { GuestId }
import ./carpet { Star }
import ./favors { Favor }
import ./party { Party }
import ./promises
import ./wants { Wants }

// Shelter takes this many unbroken seconds.
const shelter_seconds = 10.0

pub fn settle(edit party: Party) {
  claim promises.ends_favors_fairly(old party, party)
  claim identical(party.lore, old party.lore) and identical(party.snacks, old party.snacks)
  claim if promises.named_guests_stay(old party) { promises.named_guests_stay(party) }

  fulfilled = party.favors.open.filter(favor => is_fulfilled(party, favor))
  retired = party.favors.open.filter(favor => is_retired(party, favor))
  for ending in party.favors.pass_beat(fulfilled, retired) {
    if ending.outcome == :granted and ending.favor.asker.find(party) is some(asker) {
      delight(edit party, asker)
    }
  }
}

fn delight(edit party: Party, asker: GuestId) {
  (company, center): (List<GuestId>, Vec2) = match party.circles.circle_of(asker) {
    some(circle) => (copy party.circles.all[circle].members, party.rings[circle].center)
    none => ([asker], party.guests[asker].at)
  }

  for guest in company { party.guests[guest].wants = Wants {} }
  party.stars.push(Star { center })
}

fn is_fulfilled(party: Party, favor: Favor) -> Bool {
  asker = favor.asker.find(party) else return false
  match favor.wish {
    :snack => party.snacks.in_hand[asker]
    :story(mark) => mark.find(party) is some(story) and party.lore.knows(asker, story)
    :shelter(_) => seconds_sheltered(party, favor) >= shelter_seconds
  }
}

fn is_retired(party: Party, favor: Favor) -> Bool {
  favor.wish is :story(mark) and mark.find(party) is none
}

// A screen can come and go between two beats, so shelter is timed at every step. One that has
// lasted long enough is kept for the next beat to find.
pub fn time_shelters(edit party: Party, seconds: F32) {
  unbroken = party.favors.open.filter(favor => {
    is_sheltered(party, favor) or seconds_sheltered(party, favor) >= shelter_seconds
  })

  party.shelters =
    Map.of(unbroken, favor => (favor.number, seconds_sheltered(party, favor) + seconds))
}

fn seconds_sheltered(party: Party, favor: Favor) -> F64 {
  party.shelters.get(favor.number) else 0.0
}

// Whether a screen is between the asker and their bore at this moment.
pub fn is_sheltered(party: Party, favor: Favor) -> Bool {
  favor.wish is :shelter(mark)
    and favor.asker.find(party) is some(asker)
    and mark.find(party) is some(bore)
    and party.is_screened(party.guests[asker].at, party.guests[bore].at)
}
