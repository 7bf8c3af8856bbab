// A newcomer takes over a guest's id and a story's. So whatever has to remember one of those for
// longer than a beat keeps a mark, which never comes to mean another.
import ../rules/ids { GuestId, NameId, StoryId }
import ./party { Party }

pub type GuestMark { id: GuestId, number: Size, pub readonly name: NameId }
pub type StoryMark { id: StoryId, pub readonly number: Size }

pub fn of_guest(party: Party, id: GuestId) -> GuestMark {
  GuestMark { id, number: party.guests[id].number, name: party.roster.name_of(id) }
}

pub fn of_story(party: Party, id: StoryId) -> StoryMark {
  StoryMark { id, number: party.doors.tales[id].number }
}

// It's none once the guest has gone home.
pub fn GuestMark.find(self, party: Party) -> GuestId? {
  if party.guests[@id].number == @number { @id } else { none }
}

// It's none once the story has been retired.
pub fn StoryMark.find(self, party: Party) -> StoryId? {
  if party.doors.tales[@id].number == @number { @id } else { none }
}

pub proof fn a_mark_finds_its_own_guest_and_no_other(then: Party, now: Party, id: GuestId) {
  spec number = then.guests[id].number
  claim if of_guest(then, id).find(now) is some(found) { now.guests[found].number == number }
  claim if now.guests[id].number == number { of_guest(then, id).find(now) == id }
}

pub proof fn a_mark_finds_its_own_story_and_no_other(then: Party, now: Party, id: StoryId) {
  spec number = then.doors.tales[id].number
  claim if of_story(then, id).find(now) is some(found) { now.doors.tales[found].number == number }
  claim if now.doors.tales[id].number == number { of_story(then, id).find(now) == id }
}
