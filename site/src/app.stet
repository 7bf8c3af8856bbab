// The page: it passes the viewer's acts to the party, steps it, and draws it on each frame.
import browser
import gpu
import graphics
import widgets/toasts
import ./draw/focus { Focus }
import ./draw/scene { Scene }
import ./page/following { GuestCard }
import ./page/lenses { Lenses }
import ./page/panel { Gauges, Stories, Tally }
import ./page/stage { Stage }
import ./page/tools { Toolbar }
import ./party/host
import ./party/party { Party }

// Steps are all the same length, so that the evening goes the same way at any frame rate.
const step_seconds = 1.0 / 60.0

var has_gpu: Bool? = none

// A browser may take its GPU away, as after a long sleep, and then have none for a while.
task find_gpu {
  loop {
    @has_gpu = await gpu.start()
    if @has_gpu == true {
      await gpu.lost()
      @has_gpu = none
    }

    await sleep(2s)
  }
}

// The party keeps nothing on the GPU, so it outlasts the loss of one.
task play {
  run while stage.canvas is some(canvas)

  var party = Party(1), scene = Scene(party), last_report = 0.0
  var last_frame = await Window.next_frame(), unspent = step_seconds / 4.0
  loop {
    now = await Window.next_frame()

    // A hidden tab gets no frames, so the gap is limited.
    seconds = min((now - last_frame) / 1000.0, 0.25)
    last_frame = now
    acts = stage.take_acts()
    if @has_gpu != true { continue }

    for act in acts { host.perform(edit party, act) }
    unspent += seconds
    while unspent >= step_seconds {
      party.step(F32(step_seconds))
      unspent -= step_seconds
    }

    if party.time - last_report > 0.2 {
      last_report = party.time
      panel.refresh(party)
      following.refresh(party)
    }

    graphics.resize_to_display(canvas)
    scene.follow(
      party,
      Focus { lens: lenses.lens, story: lenses.story, guest: following.guest },
      F32(seconds),
    )
    scene.draw(canvas, party, stage.camera_for(canvas))
  }
}

view Page() {
  <main class="dark" on.keydown={stage.steer_by_key(event)}>
    <Stage/>
    <aside>
      <h1>"The Endless Party"</h1>
      <Lenses/>
      <Gauges/>
      <Stories/>
      <GuestCard/>
      <Tally/>
    </aside>
    <footer><Toolbar/></footer>
    <toasts.ToastList/>
    if @has_gpu == false { <p class="no-gpu" role="alert">"This page needs WebGPU."</p> }
  </main>
}
