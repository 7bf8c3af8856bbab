// Draws the party, from the floor up.
import browser
import gpu
import graphics { Frame, RenderPass }
import shading { Camera2d }
import ../party/party { Party }
import ../rules/ids { circle_count, guest_count }
import ./floor
import ./food
import ./glass
import ./halos
import ./light { Shot }
import ./petals { Petal }
import ./rosettes
import ./screens
import ./sparks
import ./voices { Glow }

// The things that fade in and out, and so have to be kept from frame to frame.
pub type Scene { petals: List<Petal>, glows: List<Glow> }

pub fn Scene.new(party: Party) -> Scene {
  Scene {
    petals: List.filled_by(guest_count, id => Petal(party, id)),
    glows: List.filled(circle_count, Glow {}),
  }
}

pub fn Scene.follow(edit self, party: Party, seconds: F32) {
  for id in 0..guest_count { @petals[id].follow(party, id, seconds) }
  for id in 0..circle_count { @glows[id].follow(party, id, seconds) }
}

pub fn Scene.draw(self, canvas: HTMLCanvasElement, party: Party, camera: Camera2d) {
  var frame = Frame.new(canvas)

  // An F32 would lose its fractions over a long evening, so the shaders' clock starts over hourly.
  time = F32(party.time % 3600.0)
  shot = Shot { camera, pixel: camera.size.y / F32(frame.height), time }
  frame.render_to_screen(floor.darkness, (edit pass) => {
    pass.camera = camera
    pass.fill(pixel => floor.color_at(pixel.position_2d(), shot))
    draw_rosettes(edit pass, party, shot)
    draw_hush(edit pass, party, shot)
    @draw_crowd(edit pass, party, shot)
    draw_screens(edit pass, party, shot)
    draw_food(edit pass, party, shot)
    draw_glass(edit pass, party, shot)
  })
}

fn draw_rosettes(edit pass: RenderPass, party: Party, shot: Shot) {
  pass.draw_quads(
    gpu.Buffer.of(party.carpet.map(rosettes.of)),
    :premultiplied,
    rosette => rosette.quad(),
    (pixel, rosette) => rosette.color_at(pixel.position_2d(), shot),
  )
}

fn Scene.draw_crowd(self, edit pass: RenderPass, party: Party, shot: Shot) {
  standing = party.screens
  pass.draw_quads(
    gpu.Buffer.of(@glows.filter(glow => glow.presence > 0.01)),
    :add,
    glow => glow.quad(),
    (pixel, glow) => glow.light_at(pixel.position_2d(), standing, shot),
  )
  pass.draw_quads(
    gpu.Buffer.of(@petals),
    :premultiplied,
    petal => petal.quad(),
    (pixel, petal) => petal.color_at(pixel.position_2d(), shot),
  )
  pass.draw_quads(
    gpu.Buffer.of(halos.of(party)),
    :add,
    halo => halo.quad(),
    (pixel, halo) => halo.light_at(pixel.position_2d(), shot),
  )
  pass.draw_quads(
    gpu.Buffer.of(sparks.of(party, shot.time)),
    :add,
    spark => spark.quad(),
    (pixel, spark) => spark.light_at(pixel.position_2d(), shot),
  )
}

fn draw_food(edit pass: RenderPass, party: Party, shot: Shot) {
  platters = gpu.Buffer.of(food.platters(party))
  pass.draw_quads(
    platters,
    :add,
    platter => platter.scent_quad(),
    (pixel, platter) => platter.scent_at(pixel.position_2d(), shot),
  )
  pass.draw_quads(
    platters,
    :premultiplied,
    platter => platter.quad(),
    (pixel, platter) => platter.color_at(pixel.position_2d(), shot),
  )
  pass.draw_quads(
    gpu.Buffer.of(food.snacks(party)),
    :premultiplied,
    snack => snack.quad(),
    (pixel, snack) => snack.color_at(pixel.position_2d(), shot),
  )
}

fn draw_screens(edit pass: RenderPass, party: Party, shot: Shot) {
  pass.draw_quads(
    gpu.Buffer.of(party.screens),
    :premultiplied,
    screen => screens.quad(screen),
    (pixel, screen) => screens.color_at(screen, pixel.position_2d(), shot),
  )
}

fn draw_hush(edit pass: RenderPass, party: Party, shot: Shot) {
  pass.draw_quads(
    gpu.Buffer.of(glass.of(party.toast)),
    :add,
    tapped => tapped.hush_quad(),
    (pixel, tapped) => tapped.hush_at(pixel.position_2d(), shot),
  )
}

fn draw_glass(edit pass: RenderPass, party: Party, shot: Shot) {
  pass.draw_quads(
    gpu.Buffer.of(glass.of(party.toast)),
    :premultiplied,
    tapped => tapped.quad(),
    (pixel, tapped) => tapped.color_at(pixel.position_2d(), shot),
  )
}
