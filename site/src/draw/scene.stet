// Draws the party, from the floor up.
import browser
import gpu
import graphics { Frame, RenderPass }
import shading { Camera2d }
import ../party/party { Party }
import ./floor
import ./light { Shot }
import ./petals

pub fn draw(canvas: HTMLCanvasElement, party: Party, camera: Camera2d) {
  var frame = Frame.new(canvas)

  // An F32 would lose its fractions over a long evening, so the shaders' clock starts over hourly.
  shot = Shot { camera, pixel: camera.size.y / F32(frame.height), time: F32(party.time % 3600.0) }
  frame.render_to_screen(floor.darkness, (edit pass) => {
    pass.camera = camera
    pass.fill(pixel => floor.color_at(pixel.position_2d(), shot))
    draw_guests(edit pass, party, shot)
  })
}

fn draw_guests(edit pass: RenderPass, party: Party, shot: Shot) {
  pass.draw_quads(
    gpu.Buffer.of(petals.of(party)),
    :premultiplied,
    petal => petal.quad(),
    (pixel, petal) => petal.color_at(pixel.position_2d(), shot),
  )
}
