// Who stands in which circle, and who has the floor. Other modules can only change that through
// these methods, so the claims here hold whatever the guests decide to do.
import ./ids { CircleId, GuestId, circle_count, guest_count }

pub const most_members = 12

// A circle with no members is vacant, and waits to be used again.
pub type Circle { pub readonly members: List<GuestId> = [], pub readonly speaker: GuestId? = none }

pub type Circles { pub readonly all: List<Circle>, places: List<CircleId?> }
  where all.size == circle_count and places.size == guest_count
  // A guest is listed once in the circle where they stand, and not at all in any other.
  claim every id in 0..circle_count {
    every guest in 0..guest_count {
      @all[id].members.count(member => member == guest)
        == (if @places[guest] == id { 1 } else { 0 })
    }
  }
  // A circle's speaker is one of its members.
  claim every id in 0..circle_count {
    if @all[id].speaker is some(speaker) { @places[speaker] == id }
  }
  claim every circle in @all { circle.members.size <= most_members }

pub fn Circles.new() -> Circles {
  claim every guest in 0..guest_count { result.circle_of(guest) is none }

  Circles { all: List.filled(circle_count, Circle {}), places: List.filled(guest_count, none) }
}

pub fn Circles.circle_of(self, guest: GuestId) -> CircleId? { @places[guest] }

pub fn Circles.size_of(self, id: CircleId) -> Size { @all[id].members.size }

pub fn Circles.is_speaking(self, guest: GuestId) -> Bool {
  id = @places[guest] else return false
  @all[id].speaker == guest
}

pub fn Circles.vacant(self) -> CircleId? {
  claim if result is some(id) { @size_of(id) == 0 }
  claim if result is none {
    every id in 0..circle_count { @size_of(id) > 0 }
  }

  CircleId.of(try @all.find_where(circle => circle.members.is_empty()))
}

pub fn Circles.occupied(self) -> List<CircleId> {
  claim every id in 0..circle_count { result.has(id) == (@size_of(id) > 0) }

  var ids = List<CircleId>()
  for id in 0..circle_count {
    if @size_of(id) > 0 { ids.push(id) }
  }

  ids
}

// The guests who are in no circle.
pub fn Circles.wanderers(self) -> List<GuestId> {
  var ids = List<GuestId>()
  for id in 0..guest_count {
    if @places[id] is none { ids.push(id) }
  }

  ids
}

// A speaker who leaves gives up the floor.
pub fn Circles.leave(edit self, guest: GuestId) {
  claim @circle_of(guest) is none
  claim every other in 0..guest_count {
    other == guest or @circle_of(other) == old @circle_of(other)
  }

  claim every other in 0..guest_count {
    other == guest or @is_speaking(other) == old @is_speaking(other)
  }

  claim every id in 0..circle_count {
    old @circle_of(guest) == id or identical(@all[id], old @all[id])
  }

  id = @places[guest] else return
  @all[id].members.retain(member => member != guest)
  if @all[id].speaker == guest { @all[id].speaker = none }
  @places[guest] = none
}

// The guest leaves any circle that they were in. If the new one is full, nothing changes.
pub fn Circles.join(edit self, guest: GuestId, id: CircleId) -> Bool {
  claim result == (old @size_of(id) < most_members)
  claim if result { @circle_of(guest) == id and not @is_speaking(guest) }
  claim if not result { identical(self, old self) }
  claim every other in 0..guest_count {
    other == guest or @circle_of(other) == old @circle_of(other)
  }

  // Every circle keeps its speaker, even this one, unless that was the guest.
  claim every circle in 0..circle_count {
    old @all[circle].speaker == guest or @all[circle].speaker == old @all[circle].speaker
  }

  claim every other in 0..circle_count {
    other == id or old @circle_of(guest) == other or identical(@all[other], old @all[other])
  }

  if @size_of(id) == most_members { return false }
  @leave(guest)
  @all[id].members.push(guest)
  @places[guest] = id
  true
}

// Whoever was speaking in this guest's circle stops. A guest who stands alone can't have the floor.
pub fn Circles.give_floor(edit self, guest: GuestId) {
  claim @is_speaking(guest) == (@circle_of(guest) is not none)
  claim @places == old @places
  claim every id in 0..circle_count { @all[id].members == old @all[id].members }
  claim every id in 0..circle_count {
    @circle_of(guest) == id or @all[id].speaker == old @all[id].speaker
  }

  id = @places[guest] else return
  @all[id].speaker = guest
}

pub fn Circles.fall_silent(edit self, id: CircleId) {
  claim @all[id].speaker is none
  claim @places == old @places and @all[id].members == old @all[id].members
  claim every other in 0..circle_count { other == id or identical(@all[other], old @all[other]) }

  @all[id].speaker = none
}

pub proof fn nobody_is_in_two_circles(circles: Circles, guest: GuestId, a: CircleId, b: CircleId) {
  claim if circles.all[a].members.has(guest) and circles.all[b].members.has(guest) { a == b }
}

pub proof fn no_circle_has_two_speakers(circles: Circles, id: CircleId, a: GuestId, b: GuestId) {
  spec members = circles.all[id].members
  claim if members.has(a) and members.has(b) and circles.is_speaking(a) and circles.is_speaking(b) {
    a == b
  }
}
