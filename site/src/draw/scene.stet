// The picture of the party. It eases after the party from frame to frame, and is drawn from the
// floor up.
import browser
import gpu
import graphics { Frame, RenderPass }
import shading { Camera2d, mix }
import ../party/easing { ease }
import ../party/host
import ../party/party { Party }
import ../party/screen { Screen, screen_count }
import ../rules/ids { circle_count, guest_count }
import ./bores
import ./floor
import ./focus { Focus }
import ./food
import ./glass
import ./halos
import ./light { Shot }
import ./noise
import ./petals { Petal }
import ./rosettes
import ./screens
import ./sparks
import ./stars
import ./voices { Glow }

// Each lens fades in, from 0 to 1.
pub type Scene {
  petals: List<Petal>,
  glows: List<Glow>,
  focus: Focus = Focus {},
  noise_lens: F32 = 0,
  carpet_lens: F32 = 0,
  // An act takes time to have its effect, so a pause shows what the host has ordered.
  pub readonly is_paused: Bool = false,
  outlines: List<Screen> = [],
}

pub fn Scene.new(party: Party) -> Scene {
  Scene {
    petals: List.filled_by(guest_count, id => Petal(party, id)),
    glows: List.filled(circle_count, Glow {}),
  }
}

pub fn Scene.follow(edit self, party: Party, focus: Focus, seconds: F32) {
  @focus = focus
  @noise_lens = mix(@noise_lens, if focus.lens == :noise { 1 } else { 0 }, ease(seconds, 9))
  @carpet_lens = mix(@carpet_lens, if focus.lens == :carpet { 1 } else { 0 }, ease(seconds, 9))
  for id in 0..guest_count { @petals[id].follow(party, id, focus.story, seconds) }
  for id in 0..circle_count { @glows[id].follow(party, id, focus.story, seconds) }
}

// The party will go on in steps of `step_seconds`.
pub fn Scene.set_paused(edit self, is_paused: Bool, party: Party, step_seconds: F32) {
  @is_paused = is_paused
  @outlines = if is_paused {
    List
      .filled_by(screen_count, id => id)
      .filter_map(id => host.resting_place(party, id, step_seconds))
  } else {
    []
  }
}

pub fn Scene.draw(self, canvas: HTMLCanvasElement, party: Party, camera: Camera2d) {
  var frame = Frame.new(canvas)
  shot = Shot {
    pixel: camera.size.y / F32(frame.height),
    // An F32 would lose its fractions over a long evening, so this clock starts over hourly.
    time: F32(party.time % 3600.0),
    noise_lens: @noise_lens,
    carpet_lens: @carpet_lens,
  }

  glows = gpu.Buffer.of(@glows.filter(glow => glow.presence > 0.01))
  noise_map = if @noise_lens > 0.01 {
    noise.measure(edit frame, glows, party.screens)
  } else {
    none
  }

  frame.render_to_screen(floor.darkness, (edit pass) => {
    pass.camera = camera
    pass.fill(pixel => floor.color_at(pixel.position_2d(), shot))
    rosettes.draw(edit pass, party, shot)
    stars.draw(edit pass, party, shot)
    if noise_map is some(map) {
      pass.fill_with_alpha(:alpha, pixel => noise.color_at(pixel, map, shot))
    }

    glass.draw_hush(edit pass, party, @is_paused, shot)
    voices.draw(edit pass, glows, party.screens, shot)
    petals.draw(edit pass, @petals, shot)
    halos.draw(edit pass, party, @focus, @is_paused, shot)
    sparks.draw(edit pass, party, @focus.story, shot)
    bores.draw(edit pass, party, shot)
    screens.draw(edit pass, party, shot)
    food.draw(edit pass, party, @is_paused, shot)
    screens.draw_outlines(edit pass, @outlines, shot)
    glass.draw(edit pass, party, @is_paused, shot)
  })
}
