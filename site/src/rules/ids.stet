// How many of each thing the party has. Everything is known by its number, so that the rules can be
// kept in whole numbers and proved.

pub const guest_count = 400
pub const circle_count = guest_count / 2
pub const story_count = 8
pub const tray_count = 4
pub const name_count = 527

pub type GuestId = Int where 0 <= it < guest_count
pub type CircleId = Int where 0 <= it < circle_count
pub type StoryId = Int where 0 <= it < story_count
pub type TrayId = Int where 0 <= it < tray_count
pub type NameId = Int where 0 <= it < name_count
