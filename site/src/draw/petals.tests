import ../page/evening { step_seconds }
import ../party/fixtures { add_circle, empty_floor }
import ../party/host

const yellow: StoryId = 2
const violet: StoryId = 6

const close_up = Shot { pixel: 0.01, time: 0, noise_lens: 0, carpet_lens: 0 }

// The share of the gown, as it's drawn, that looks just as it would if it were all in this color.
fn Petal.share_of(self, story: StoryId?) -> F32 {
  color = palette.color_of(story)
  plain = Petal { ..self, color, dye: color }
  grid = List.filled_by(40 * 30, k => vec2(F32(k % 40) - 6, F32(k / 40) - 14.5) * 0.045)
  gown = grid.map(offset => @at + offset.rotate(@back)).filter(at => {
    gown_distance(@local(at)) < 0 and @local(at).length() > head_radius
  })

  alike = gown.count(at => {
    difference = @silk(@local(at), close_up) - plain.silk(@local(at), close_up)
    difference.r.abs() + difference.g.abs() + difference.b.abs() < 0.001
  })

  F32(alike) / F32(gown.size)
}

// Guest 1 wears yellow, in a circle where guest 0 has the floor for good.
data Listener { party: Party, petal: Petal }

fn Listener.new() -> Listener {
  var party = empty_floor()
  _ = add_circle(edit party, 0, 4, vec2(0, 0))
  party.lore.admit(1, yellow)
  party.guests[1].wearing = yellow
  party.circles.give_floor(0)
  party.rings[0].turn_left = 1000
  Listener { petal: Petal(party, 1), party }
}

// For this many beats, guest 0 tells the story, or makes small talk.
fn Listener.hear(edit self, story: StoryId?, beats: Int) {
  if story is some(told) { @party.lore.admit(0, told) }
  @party.rings[0].story = story
  for _ in 0..beats {
    @party.step(0.25)
    for _ in 0..15 { @petal.follow(@party, 1, none, F32(step_seconds)) }
  }
}

test "a guest who stops one part short of a story keeps their color, and toasts with it" {
  var listener = Listener()
  listener.hear(violet, 19)
  listener.hear(none, 10 * 4)
  expect listener.party.lore.parts_heard(1, violet) == 19
  expect listener.petal.share_of(yellow) > 0.6 and listener.petal.share_of(violet) > 0.1

  var tapped = copy listener.party
  host.perform(edit tapped, :tap_glass(listener.petal.at + listener.petal.back * 0.6))
  expect tapped.toast?.giver == 1 and tapped.toast?.story?.find(tapped) == yellow

  listener.hear(violet, 4)
  expect listener.petal.share_of(violet) == 1
}
