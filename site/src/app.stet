// The page: it steps the party, and draws it on each frame.
import browser
import gpu
import graphics
import extra/gestures
import ./draw/scene
import ./page/viewpoint { Viewpoint }
import ./party/party { Party }

var screen: HTMLCanvasElement? = none
var has_gpu: Bool? = none
var viewpoint = Viewpoint()
var pointers = gestures.Pointers.new()

// A browser may take its GPU away, as after a long sleep, and then have none for a while.
task find_gpu {
  loop {
    @has_gpu = await gpu.start()
    if @has_gpu == true {
      await gpu.lost()
      @has_gpu = none
    }

    await sleep(2s)
  }
}

// The party keeps nothing on the GPU, so it outlasts the loss of one.
task play {
  run while @screen is some(canvas)

  var party = Party(1)
  var last_frame = await Window.next_frame()
  loop {
    now = await Window.next_frame()

    // A hidden tab gets no frames, so the gap is limited.
    seconds = F32(min((now - last_frame) / 1000.0, 0.25))
    last_frame = now
    if @has_gpu != true { continue }

    graphics.resize_to_display(canvas)
    @viewpoint.resize(F64(canvas.client_width), F64(canvas.client_height))
    party.step(seconds)
    scene.draw(canvas, party, @viewpoint.camera())
  }
}

view Page() {
  <main>
    <canvas
      role="img"
      aria-label="A ballroom seen from the ceiling, where guests stand in rings like petals."
      on.mount={@screen = element}
      on.pointerdown={@pointers.press(event)}
      on.pointermove={if @pointers.move(event) is some(motion) { @viewpoint.follow(motion) }}
      on.pointerup={@pointers.lift(event)}
      on.pointercancel={@pointers.cancel(event)}
      on.wheel.prevent={@viewpoint.follow(gestures.wheel(event, always_zooms: true))}
    ></canvas>
    if @has_gpu == false { <p>"This page needs WebGPU."</p> }
  </main>
}
