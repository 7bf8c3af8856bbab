// Which guest has which name.
import ./ids { GuestId, NameId, guest_count, name_count }

const spare_count = name_count - guest_count

// The guests' names come first, and then the spare ones.
pub type Roster { names: List<NameId> } where names.size == name_count
  claim every later in 0..@names.size {
    every earlier in 0..later { @names[earlier] != @names[later] }
  }

pub fn Roster.new() -> Roster {
  claim every guest in 0..guest_count { result.name_of(guest) == guest }

  Roster { names: List.filled_by(name_count, name => NameId(name)) }
}

pub fn Roster.name_of(self, guest: GuestId) -> NameId { @names[guest] }

// The newcomer who takes this guest's place gets the name that has been spare for longest, and the
// old one waits its turn. `arrivals` counts the newcomers who came before.
pub fn Roster.name_newcomer(edit self, guest: GuestId, arrivals: Size) {
  claim @name_of(guest) != old @name_of(guest)
  claim every other in 0..guest_count { other == guest or @name_of(other) == old @name_of(other) }

  @names.swap(guest, guest_count + arrivals % spare_count)
}

pub proof fn no_two_guests_share_a_name(roster: Roster, one: GuestId, other: GuestId) {
  claim one == other or roster.name_of(one) != roster.name_of(other)
}
