// The page: it steps the party, and draws it on each frame.
import browser
import gpu
import graphics
import extra/gestures
import ./draw/scene { Scene }
import ./page/viewpoint { Viewpoint }
import ./party/party { Party }

// Steps are all the same length, so that the evening goes the same way at any frame rate.
const step_seconds = 1.0 / 60.0

var screen: HTMLCanvasElement? = none
var has_gpu: Bool? = none
var viewpoint = Viewpoint()
var pointers = gestures.Pointers.new()

// A browser may take its GPU away, as after a long sleep, and then have none for a while.
task find_gpu {
  loop {
    @has_gpu = await gpu.start()
    if @has_gpu == true {
      await gpu.lost()
      @has_gpu = none
    }

    await sleep(2s)
  }
}

// The party keeps nothing on the GPU, so it outlasts the loss of one.
task play {
  run while @screen is some(canvas)

  var party = Party(1), scene = Scene(party)
  var last_frame = await Window.next_frame(), unspent = step_seconds / 4.0
  loop {
    now = await Window.next_frame()

    // A hidden tab gets no frames, so the gap is limited.
    seconds = min((now - last_frame) / 1000.0, 0.25)
    last_frame = now
    if @has_gpu != true { continue }

    graphics.resize_to_display(canvas)
    @viewpoint.resize(F64(canvas.client_width), F64(canvas.client_height))
    unspent += seconds
    while unspent >= step_seconds {
      party.step(F32(step_seconds))
      unspent -= step_seconds
    }

    scene.follow(party, F32(seconds))
    scene.draw(canvas, party, @viewpoint.camera())
  }
}

view Page() {
  <main>
    <canvas
      role="img"
      aria-label="A ballroom seen from the ceiling, where guests stand in rings like petals."
      on.mount={@screen = element}
      on.pointerdown={@pointers.press(event)}
      on.pointermove={if @pointers.move(event) is some(motion) { @viewpoint.follow(motion) }}
      on.pointerup={@pointers.lift(event)}
      on.pointercancel={@pointers.cancel(event)}
      on.wheel.prevent={@viewpoint.follow(gestures.wheel(event, always_zooms: true))}
    ></canvas>
    if @has_gpu == false { <p>"This page needs WebGPU."</p> }
  </main>
}
