// What the panel says about the party.
import ../party/doors
import ../party/marks { StoryMark }
import ../party/names
import ../party/party { Party }
import ../party/talk { loudest_voice }
import ../party/toast { speech_end }
import ../rules/ids { GuestId, StoryId, guest_count, story_count }

pub data StoryLine { key mark: StoryMark, story: StoryId, title: Text, known_by: Size }

// Other modules can get one only from a party, so they have no made-up figures to show. `cheer` and
// `din` are percentages.
pub type Report {
  pub readonly stories: List<StoryLine>,
  pub readonly circles: Size,
  pub readonly cheer: Int,
  pub readonly din: Int,
  pub readonly served: Int,
  pub readonly held: Int,
  pub readonly eaten: Int,
}

pub fn of(party: Party) -> Report {
  contentment = party.guests.sum(guest => guest.wants.contentment())
  circles = party.circles.occupied().size
  power = party.voices.sum(voice => min(voice.power, loudest_voice))
  Report {
    stories: story_lines(party),
    circles,
    cheer: percent(contentment / F32(guest_count)),
    din: percent(power / (F32(max(circles, 1)) * loudest_voice * 0.8)),
    served: party.snacks.served,
    held: party.snacks.held(),
    eaten: party.snacks.eaten,
  }
}

// For each story that's in both reports, how many more guests know it now.
pub fn Report.learners_since(self, before: Report) -> List<(StoryId, Int)> {
  @stories.filter_map(line => {
    earlier = try before.stories.first_where(other => other.mark == line.mark)
    (line.story, line.known_by - earlier.known_by)
  })
}

pub fn percent(share: F32) -> Int { (share * 100).round().to_int_clamped(0, 100) }

// The freshest story comes first.
fn story_lines(party: Party) -> List<StoryLine> {
  lines = List.filled_by(story_count, story => StoryLine {
    mark: marks.of_story(party, story),
    story,
    title: title_of(party, story),
    known_by: party.lore.count_who_know(story),
  })

  lines.sorted_by(line => -line.mark.number)
}

pub fn name_of(party: Party, guest: GuestId) -> Text { names.of_guest(party.roster.name_of(guest)) }

pub fn title_of(party: Party, story: StoryId) -> Text {
  names.of_story(party.doors.tales[story].number)
}

pub table din_word(din: Int) -> Str {
  0..=17  => "Murmur"
  18..=37 => "Chatter"
  38..=59 => "Clamor"
  else    => "Roar"
}

// A cab and a farewell can bring two newcomers between one report and the next, so this tells of
// each who has come since the first `announced`, in order.
pub fn arrival_news(party: Party, announced: Size) -> List<Text> {
  unannounced = doors.newcomers(party).filter(newcomer => newcomer.arrival >= announced)
  unannounced.sorted_by(newcomer => newcomer.arrival).map(newcomer => {
    "{name_of(party, newcomer.guest)} arrives with “{title_of(party, newcomer.story)}”."
  })
}

// How a toast went, once it's over.
pub fn toast_news(party: Party) -> Text? {
  toast = try party.toast
  if toast.age < speech_end { return none }
  giver = name_of(party, try toast.giver)
  story = toast.story else return "{giver} had no story to tell."
  title = names.of_story(story.number)
  "{toast.learners.with_noun("guest", "guests")} learned “{title}” from {giver}."
}

pub fn cab_news(party: Party) -> Text? {
  :given_up(guest) = party.cab else return none
  "{names.of_guest(guest.name)} couldn't reach the door, and has given up on the cab."
}
