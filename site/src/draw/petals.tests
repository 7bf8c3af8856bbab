import ../party/fixtures { add_circle, empty_floor, stand_at_a_door }
import ../party/host

const yellow: StoryId = 2
const violet: StoryId = 6

const close_up = Shot { pixel: 0.01, time: 0, noise_lens: 0, carpet_lens: 0 }

// The share of the gown, as it's drawn, that looks just as it would if it were all in this color.
fn Petal.share_of(self, story: StoryId?) -> F32 {
  color = palette.color_of(story)
  plain = Petal { ..self, color, dye: color }
  grid = List.filled_by(40 * 30, k => vec2(F32(k % 40) - 6, F32(k / 40) - 14.5) * 0.045)
  gown = grid.map(offset => @at + offset.rotate(@back)).filter(at => {
    gown_distance(@local(at)) < 0 and @local(at).length() > head_radius
  })

  alike = gown.count(at => {
    difference = @silk(@local(at), close_up) - plain.silk(@local(at), close_up)
    difference.r.abs() + difference.g.abs() + difference.b.abs() < 0.001
  })

  F32(alike) / F32(gown.size)
}

// Guest 1 wears yellow, in a circle that nobody leaves, and where guest 0 has the floor for good.
// `beats_worn` is how long they've worn their present story.
data Listener { party: Party, petal: Petal, frames_a_beat: Int = 15, beats_worn: Int = 0 }

fn Listener.new() -> Listener {
  var party = empty_floor()
  _ = add_circle(edit party, 0, 4, vec2(0, 0))
  party.lore.admit(1, yellow)
  party.guests[1].wearing = yellow
  party.circles.give_floor(0)
  party.rings[0].turn_left = 1000
  Listener { petal: Petal(party, 1), party }
}

// For this many beats, guest 0 tells the story, or makes small talk.
fn Listener.hear(edit self, story: StoryId?, beats: Int) {
  if story is some(told) { @party.lore.admit(0, told) }
  @party.rings[0].story = story
  for _ in 0..beats {
    for edit guest in @party.guests[..4] { guest.settled = 0 }
    worn = copy @party.guests[1].wearing
    @party.step(0.25)
    for _ in 0..@frames_a_beat { @petal.follow(@party, 1, none, 0.25 / F32(@frames_a_beat)) }
    @beats_worn = if @party.guests[1].wearing == worn { @beats_worn + 1 } else { 1 }
  }
}

test "a guest who stops one part short of a story keeps their color, and toasts with it" {
  var listener = Listener()
  listener.hear(violet, 19)
  listener.hear(none, 10 * 4)
  expect listener.party.lore.parts_heard(1, violet) == 19
  expect listener.petal.share_of(yellow) > 0.6 and listener.petal.share_of(violet) > 0.1

  var tapped = copy listener.party
  host.perform(edit tapped, :tap_glass(listener.petal.at + listener.petal.back * 0.6))
  expect tapped.toast?.giver == 1 and tapped.toast?.story?.find(tapped) == yellow

  listener.hear(violet, 4)
  expect listener.petal.share_of(violet) == 1
}

// Whether a newcomer retires a story, whether the listener's petal is furled, and what's then told.
data Spell { has_newcomer: Bool, is_furled: Bool, story: StoryId?, beats: u8 }

test "whatever a guest hears, their petal is plainly in a story that they know" (
  spells: [Spell; 6],
) {
  set_time_limit(5m)
  var listener = Listener { ..Listener(), frames_a_beat: each(1, 15, 36) }
  for spell in spells {
    if spell.has_newcomer {
      stand_at_a_door(edit listener.party, 50)
      listener.hear(none, 1)
    }

    for _ in 0..spell.beats % 24 {
      listener.party.guests[1].wants.quiet = if spell.is_furled { 1 } else { 0 }
      listener.hear(spell.story, 1)
      worn = listener.party.guests[1].wearing
      if worn is some(story) { expect listener.party.lore.knows(1, story) }

      // A change of color may take three quarters of a second.
      if listener.beats_worn >= 3 { expect listener.petal.share_of(worn) > 0.6 }
    }
  }
}
