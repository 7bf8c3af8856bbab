// What an act of the host may do, as `host.perform` claims. None of it is run. `before` and `after`
// are the same party, on either side of the act.
import ../rules/ids { TrayId, tray_count }
import ../rules/snacks { Snacks, snacks_per_tray }
import ./host { Act }
import ./marks { GuestMark }
import ./party { Party }

// No act moves, renames or teaches anyone, or changes a circle.
pub spec fn only_arranges_the_room(before: Party, after: Party) -> Bool {
  identical(after.lore, before.lore)
    and identical(after.circles, before.circles)
    and identical(after.guests, before.guests)
    and identical(after.roster, before.roster)
}

// Taking a tray tops up that one tray, and no other act touches the snacks.
pub spec fn serves_only_the_tray_taken(before: Party, after: Party, act: Act) -> Bool {
  if act is :take_tray(_) {
    after.hand.holding is :tray(tray) and is_topped_up(before.snacks, after.snacks, tray)
  } else {
    identical(after.snacks, before.snacks)
  }
}

// This tray is full, what it lacked has been served, and every other snack is where it was.
spec fn is_topped_up(before: Snacks, after: Snacks, tray: TrayId) -> Bool {
  after.served == before.served + snacks_per_tray - before.on_tray[tray]
    and after.eaten == before.eaten
    and after.in_hand == before.in_hand
    and every id in 0..tray_count {
      after.on_tray[id] == if id == tray { snacks_per_tray } else { before.on_tray[id] }
    }
}

// No act asks, grants or misses a favor, or changes its time. Only the switch withdraws any.
pub spec fn only_the_switch_ends_favors(before: Party, after: Party, act: Act) -> Bool {
  (was, now) = (before.favors, after.favors)
  now.now == was.now
    and now.asked == was.asked
    and now.book.granted == was.book.granted
    and if act == :switch_favors(false) {
      now.open.is_empty() and now.book.withdrawn == was.book.withdrawn + was.open.size
    } else {
      now.open == was.open
    }
}

// A call offends nobody, and leaves the run as it is. No other act touches the cab.
pub spec fn takes_only_a_fair_call(before: Party, after: Party, act: Act) -> Bool {
  if act is :call_cab(guest) {
    after.cab == (if can_have_a_cab(before, guest) { :called(guest) } else { before.cab })
      and identical(after.favors, before.favors)
  } else {
    after.cab == before.cab
  }
}

// No other call is under way, and the guest is here, isn't going home and is in no open favor.
spec fn can_have_a_cab(party: Party, guest: GuestMark) -> Bool {
  party.cab is :idle | :given_up(_)
    and guest.find(party) is some(id)
    and party.guests[id].errand is not :go_home(_)
    and not party.favors.names(marks.of_guest(party, id))
}

// The guest whom Look would follow is chosen for the toast, with the story that they wear, if
// they're in a circle and aren't eating.
pub spec fn glass_agrees_with_look(before: Party, after: Party, act: Act) -> Bool {
  if act is :tap_glass(at) and before.guest_at(at) is some(id) {
    if after.circles.circle_of(id) is not none and not after.snacks.in_hand[id] {
      after.toast is some(toast)
        and toast.giver == id
        and toast.story?.find(after) == after.guests[id].wearing
    }
  }
}
