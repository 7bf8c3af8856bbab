// A map of the noise, worked out from the same acoustics that the guests hear by.
import gpu
import graphics { Fragment, Frame, Texture }
import shading { Rgb, Rgba, fract, gray, log2, smoothstep, srgb, transparent, vec2 }
import ../party/acoustics { carry }
import ../party/room { half_size }
import ../party/screen { Screen, muffling, screen_count }
import ./light { Shot }
import ./voices { Glow }

// The map holds how many times this level has to be doubled to reach the noise at each place.
const faintest: F32 = 0.03

pub fn measure(
  edit frame: Frame,
  glows: gpu.Buffer<Glow>,
  screens: [Screen; screen_count],
) -> Texture {
  frame.render_to_texture(348, 240, transparent, (edit pass) => pass.fill(pixel => {
    ear = (pixel.uv * 2 - vec2(1, 1)) * half_size
    var level = faintest
    for glow in glows.items() {
      level += glow.power * glow.presence * carry(glow.mouth, ear)
        * muffling(screens, glow.mouth, ear)
    }

    gray(log2(level / faintest))
  }))
}

// There's a contour wherever the noise doubles.
pub fn color_at(pixel: Fragment, map: Texture, shot: Shot) -> Rgba {
  at = pixel.position_2d()
  doublings = pixel.sample(map, (at / half_size + vec2(1, 1)) / 2).r
  per_pixel = pixel.width_of(_ => doublings)
  contour = smoothstep(per_pixel + 1e-4, 0, (fract(doublings + 0.5) - 0.5).abs())
  (heat(doublings) * (1 + contour * 1.3)).with_alpha(shot.noise_lens * shot.cover(-room.inset(at)))
}

fn heat(doublings: F32) -> Rgb {
  srgb(0x04141f)
    .mix(srgb(0x0e2450), smoothstep(1, 3, doublings))
    .mix(srgb(0x421856), smoothstep(3, 5, doublings))
    .mix(srgb(0x8a1c34), smoothstep(5, 6.7, doublings))
    .mix(srgb(0xe0702c), smoothstep(6.7, 8.5, doublings))
}
