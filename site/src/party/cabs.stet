// The host's cab, which takes one chosen guest home. Once they've set off, they go like any other.
import ../rules/ids { GuestId }
import ./doors
import ./marks { GuestMark }
import ./party { Party }
import ./toast { is_toasting }

// It's `called` until its guest sets off, and then `waiting` until they've gone or `given_up`.
pub type Cab = idle | called(GuestMark) | waiting(GuestMark) | given_up(GuestMark)

// Whom it's for, while a call lasts.
pub fn Cab.passenger(self) -> GuestMark? {
  match self {
    :called(guest) | :waiting(guest) => guest
    :idle | :given_up(_) => none
  }
}

pub fn has_cab(party: Party, id: GuestId) -> Bool { party.cab.passenger()?.find(party) == id }

// Whether a cab can be called for a guest, and if not, why not.
pub type Offer = available | theirs | going_home | taken(passenger: GuestMark) | in_a_favor

pub fn offer_to(party: Party, id: GuestId) -> Offer {
  if has_cab(party, id) { return :theirs }
  if party.guests[id].errand is :go_home(_) { return :going_home }
  if party.cab.passenger() is some(other) { return :taken(other) }
  if party.favors.names(marks.of_guest(party, id)) { :in_a_favor } else { :available }
}

// The guest stays where they are until the next beat, so a call can be made in a pause.
pub fn call(edit party: Party, guest: GuestMark) {
  if guest.find(party) is some(id) and offer_to(party, id) == :available {
    party.cab = :called(guest)
  }
}

// A guest finishes their snack in one bite as they set off, so that none leaves the room.
pub fn send_off(edit party: Party) {
  claim if old party.cab is not :called(_) { identical(party, old party) }
  claim identical(party.favors, old party.favors)
  claim if old party.cab is :called(guest) and guest.find(old party) is some(id) {
    if is_toasting(old party, id) {
      identical(party, old party)
    } else {
      party.cab == :waiting(guest)
        and party.guests[id].errand is :go_home(_)
        and party.circles.circle_of(id) is none
        and not party.snacks.in_hand[id]
    }
  }

  :called(guest) = copy party.cab else return
  id = guest.find(party) else return
  if is_toasting(party, id) { return }
  if party.snacks.in_hand[id] {
    party.snacks.eat(id)
    party.guests[id].appetite = 0
  }

  doors.send_to_nearest_door(edit party, id)
  party.cab = :waiting(guest)
}

// A call ends in the beat when its guest goes out, or turns back.
pub fn end_call(edit party: Party) {
  claim identical(party, Party { ..old party, cab: party.cab })

  guest = party.cab.passenger() else return
  match guest.find(party) {
    none => party.cab = :idle
    some(id) => if party.cab is :waiting(_) and party.guests[id].errand is not :go_home(_) {
      party.cab = :given_up(guest)
    }
  }
}
