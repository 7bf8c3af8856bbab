// What the viewer has chosen to look at.
import ../rules/ids { GuestId, StoryId }

pub table Lens | label: Str {
  party        | "Party"
  noise        | "Noise"
  carpet       | "Carpet"
}

// With a `story`, those who know it are shown in its color, and everyone else is dimmed. Those who
// wear a `wanted` story are marked.
pub data Focus {
  lens: Lens = :party,
  story: StoryId? = none,
  guest: GuestId? = none,
  wanted: StoryId? = none,
}
