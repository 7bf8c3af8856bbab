// The page: it passes the viewer's acts to the party, moves it on, and draws it on each frame.
import browser
import gpu
import graphics
import widgets/toasts
import widgets/tooltips
import ./draw/focus { Focus }
import ./page/badges { Badges }
import ./page/controls { Controls }
import ./page/evening { Evening }
import ./page/favor_bar { FavorBar }
import ./page/following { GuestCard }
import ./page/lenses { Lenses }
import ./page/panel { Gauges, Stories, Tally }
import ./page/stage { Stage }
import ./page/tools { Toolbar }

// The words on the page are brought up to date this often, in milliseconds.
const between_reports = 200.0

var has_gpu: Bool? = none

// A browser may take its GPU away, as after a long sleep, and then have none for a while.
task find_gpu {
  loop {
    @has_gpu = await gpu.start()
    if @has_gpu == true {
      await gpu.lost()
      @has_gpu = none
    }

    await sleep(2s)
  }
}

// The party keeps nothing on the GPU, so it outlasts the loss of one.
task play {
  run while stage.canvas is some(canvas)

  var tonight = Evening(evening.seed_in(Window.address()) else Random.below(1_000_000))
  panel.refresh(tonight.party)
  favor_bar.refresh(tonight.party)
  var last_frame = await Window.next_frame(), last_report = 0.0
  loop {
    now = await Window.next_frame()
    seconds = (now - replace(edit last_frame, now)) / 1000.0
    for act in stage.take_acts() { tonight.perform(act) }
    following.settle_tap(tonight.party)
    favor_bar.settle_pick(tonight.party)
    if @has_gpu == true {
      focus = Focus {
        lens: lenses.lens,
        story: lenses.story?.find(tonight.party),
        guest: following.guest?.find(tonight.party),
        wanted: favor_bar.picked_story(tonight.party),
      }

      tonight.advance(seconds, controls.pace, focus)
      graphics.resize_to_display(canvas)
      camera = stage.camera_for(canvas)
      tonight.scene.draw(canvas, tonight.party, camera)
      badges.refresh(tonight.party, camera, canvas)
    }

    if following.is_stale or now - last_report > between_reports {
      last_report = now
      panel.refresh(tonight.party)
      favor_bar.refresh(tonight.party)
      following.refresh(tonight.party)
    }
  }
}

view Page() {
  <main class="dark" on.keydown={controls.press_key(event)}>
    <FavorBar/>
    <Stage/>
    <Badges/>
    <aside>
      <h1>"The Endless Party"</h1>
      <Lenses/>
      <Gauges/>
      <Stories/>
      <GuestCard/>
      <Tally/>
    </aside>
    <footer><Toolbar/><Controls/></footer>
    <toasts.ToastList/>
    <tooltips.Tooltips/>
    if @has_gpu == false { <p class="no-gpu" role="alert">"This page needs WebGPU."</p> }
  </main>
}
