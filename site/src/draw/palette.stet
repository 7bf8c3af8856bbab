// The stories' colors. The page's style sheet takes them from here too.
import shading { Rgb, srgb }
import ../rules/ids { StoryId, story_count }
import ./light

pub const story_hexes: [u32; story_count] = [
  0xff4d5e,
  0xff9438,
  0xffdd4a,
  0x8fe04e,
  0x2fdcc0,
  0x45a8ff,
  0x9b7bff,
  0xff7ad1,
]

const story_colors: List<Rgb> = story_hexes.map(srgb)

// A guest with no story to tell is dressed in ivory.
pub fn color_of(story: StoryId?) -> Rgb { story_colors[story else return light.ivory] }

// The color of anyone who doesn't know the story that the viewer has picked out.
pub const dimmed = srgb(0x3a3550)
