// How many of each thing the party has. The rules know each by an id, which is its place in a list,
// so that they can be kept in whole numbers and proved.
//
// An id is used again: a newcomer takes over that of the guest who left, and their story that of
// the one it retires. A `number` is something else. It counts the whole evening, and is used once.

pub const guest_count = 400
pub const circle_count = guest_count / 2
pub const story_count = 8
pub const tray_count = 4
pub const name_count = 527

pub type GuestId = Int where 0 <= it < guest_count
pub type CircleId = Int where 0 <= it < circle_count
pub type StoryId = Int where 0 <= it < story_count
pub type TrayId = Int where 0 <= it < tray_count
pub type NameId = Int where 0 <= it < name_count

pub const guest_ids: List<GuestId> = List.filled_by(guest_count, id => GuestId(id))
pub const story_ids: List<StoryId> = List.filled_by(story_count, id => StoryId(id))
