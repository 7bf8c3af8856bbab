// What the page says about the one guest whom the viewer is following.
import ../party/cabs { Offer }
import ../party/marks
import ../party/party { Party }
import ../party/toast { is_toasting }
import ../party/wants { friends_of }
import ../rules/ids { GuestId, StoryId }
import ./report { name_of, percent, title_of }

// Each want is a label and a percentage.
pub data Portrait {
  name: Text,
  doing: Text,
  is_offended: Bool,
  wants: List<(Text, Int)>,
  stories: List<StoryId>,
  friends: Text,
  cab: Offer,
}

pub fn of(party: Party, id: GuestId) -> Portrait {
  wants = party.guests[id].wants
  Portrait {
    name: name_of(party, id),
    doing: doing(party, id),
    is_offended: party.favors.has_offended(marks.of_guest(party, id)),
    wants: [
      ("Something new", percent(wants.news)),
      ("A turn to speak", percent(wants.turn)),
      ("A friend nearby", percent(wants.friend)),
      ("Some quiet", percent(wants.quiet)),
    ],
    stories: party.lore.known_to(id),
    friends: friends_of(id).map(friend => name_of(party, friend)).join(", "),
    cab: cabs.offer_to(party, id),
  }
}

fn doing(party: Party, id: GuestId) -> Text {
  guest = party.guests[id]
  if party.circles.is_speaking(id) { return speaking(party, id) }
  if guest.hearing is :news(teller, story) {
    return "Hearing “{title_of(party, story)}” from {name_of(party, teller)}"
  }

  if guest.hearing is :drowned { return "Can't hear a word" }
  if party.snacks.in_hand[id] { return "Enjoying a snack" }
  if guest.hearing is :familiar { return "Has heard all this before" }
  if party.circles.circle_of(id) is not none { return "Waiting for someone to speak" }
  match guest.errand {
    :stroll(_) => "Looking for company"
    :join(_) => "On the way to another circle"
    :fetch(_) => "After the snacks"
    :go_home(_) => "Going home"
  }
}

fn speaking(party: Party, id: GuestId) -> Text {
  ring = party.rings[party.circles.circle_of(id) else panic("a speaker is in a circle")]
  story = ring.story else return "Making small talk"
  verb = if is_toasting(party, id) {
    "Toasting with"
  } else if ring.power > 3 {
    "Shouting"
  } else {
    "Telling"
  }

  "{verb} “{title_of(party, story)}”"
}
