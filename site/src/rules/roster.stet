// Which guest has which name.
import ./ids { GuestId, NameId, guest_count, name_count }

pub type Roster { names: List<NameId> } where names.size == guest_count
  claim every later in 0..@names.size {
    every earlier in 0..later { @names[earlier] != @names[later] }
  }

pub fn Roster.new() -> Roster {
  claim every guest in 0..guest_count { result.name_of(guest) == guest }

  Roster { names: List.filled_by(guest_count, guest => NameId(guest)) }
}

pub fn Roster.name_of(self, guest: GuestId) -> NameId { @names[guest] }

// Names the newcomer who takes this guest's place. `arrivals` counts those who came before.
pub fn Roster.name_newcomer(edit self, guest: GuestId, arrivals: Size) {
  claim @name_of(guest) != old @name_of(guest)
  claim every other in 0..guest_count { other == guest or @name_of(other) == old @name_of(other) }

  @names[guest] = (guest_count + arrivals) % name_count
}

pub proof fn no_two_guests_share_a_name(roster: Roster, one: GuestId, other: GuestId) {
  claim one == other or roster.name_of(one) != roster.name_of(other)
}
