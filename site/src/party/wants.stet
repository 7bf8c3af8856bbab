// What guests want: to hear something new, to get a turn, to be near a friend, and to be able to
// hear at all. Each want grows while it's unmet.
import shading { mix, saturate }
import ../rules/ids { GuestId, guest_count }
import ./party { Party, beat_seconds }
import ./room { distance }

// A friend who's within this many meters counts as near.
pub const friendly_distance: F32 = 4.5

// Each runs from 0 to 1.
pub data Wants { news: F32 = 0, turn: F32 = 0, friend: F32 = 0, quiet: F32 = 0 }

pub fn Wants.strongest(self) -> F32 { max(max(@news, @turn), max(@friend, @quiet)) }

// From 0 to 1. Mild wants hardly spoil an evening, but a single strong one does.
pub fn Wants.contentment(self) -> F32 {
  (1 - @news.powi(2)) * (1 - @turn.powi(2)) * (1 - @friend.powi(2)) * (1 - @quiet.powi(2))
}

// Food makes up for nearly anything, but it doesn't help anyone to hear.
fn Wants.soothe(edit self) {
  (@news, @turn, @friend) = (drift(@news, -0.06), drift(@turn, -0.05), drift(@friend, -0.06))
}

// Friendship goes both ways, and everyone's friends have other friends, so no clique is complete.
pub fn friends_of(guest: GuestId) -> List<GuestId> {
  [1, -1, 57, -57].map(offset => GuestId((guest + offset).floor_mod(guest_count)))
}

pub fn grow(edit party: Party) {
  for id in 0..guest_count {
    has_friend_near = friends_of(id).any(friend => {
      distance(party.guests[friend].at, party.guests[id].at) < friendly_distance
    })

    is_speaking = party.circles.is_speaking(id)
    is_eating = party.snacks.in_hand[id]

    edit guest = party.guests[id]
    edit wants = guest.wants
    wants.news = drift(wants.news, if guest.hearing is :news(_, _) { -0.15 } else { 0.017 })
    wants.turn = drift(wants.turn, if is_speaking { -0.2 } else { guest.chattiness / 90 })
    wants.friend = drift(wants.friend, if has_friend_near { -0.05 } else { 0.02 })
    wants.quiet = mix(wants.quiet, if guest.hearing is :drowned { 1 } else { 0 }, beat_seconds / 4)
    if is_eating { wants.soothe() }
  }
}

fn drift(want: F32, per_second: F32) -> F32 { saturate(want + per_second * beat_seconds) }
