// The canvas. It turns the pointer into the host's acts, or into moves of the viewpoint.
import browser
import shading { Camera2d, Vec2 }
import extra/gestures
import ../party/host { Act }
import ./chimes
import ./following
import ./tools
import ./viewpoint { Viewpoint }

pub var canvas: HTMLCanvasElement? = none

var viewpoint = Viewpoint()
var pointers = gestures.Pointers.new()
var is_holding = false

// Where a finger has landed that may yet turn out to be half of a pinch.
var landed: Vec2? = none

// What the viewer has done since the last frame.
var acts: List<Act> = []

pub fn take_acts() -> List<Act> { replace(edit @acts, []) }

pub fn camera_for(element: HTMLCanvasElement) -> Camera2d {
  @viewpoint.resize(F64(element.client_width), F64(element.client_height))
  @viewpoint.camera()
}

// A second finger puts down whatever the first was holding, so that the two can pinch.
fn press(event: PointerEvent) {
  @pointers.press(event)
  let_go()
  if @pointers.count() > 1 or event.button != 0 { return }

  at = @viewpoint.place_under(event.x, event.y)
  if event.touch { @landed = at } else { take_up(at) }
}

fn move(event: PointerEvent) {
  motion = @pointers.move(event)
  if motion is not none and @landed.take() is some(start) { take_up(start) }
  if @is_holding {
    @acts.push(:move_to(@viewpoint.place_under(event.x, event.y)))
  } else if motion is some(drag) {
    @viewpoint.follow(drag)
  }
}

fn lift(event: PointerEvent) {
  if @landed.take() is some(start) { take_up(start) }
  let_go()
  is_tap = @pointers.lift(event) and event.button == 0
  if is_tap { tap(@viewpoint.place_under(event.x, event.y)) }
}

fn cancel(event: PointerEvent) {
  let_go()
  @pointers.cancel(event)
}

fn take_up(at: Vec2) {
  match tools.chosen {
    :tray => @acts.push(:take_tray(at))
    :screen => @acts.push(:take_screen(at))
    :glass | :look => return
  }

  @is_holding = true
}

fn let_go() {
  @landed = none
  if replace(edit @is_holding, false) { @acts.push(:let_go) }
}

fn tap(at: Vec2) {
  match tools.chosen {
    :glass => {
      @acts.push(:tap_glass(at))
      chimes.ring_glass()
    }
    :look => following.pick_at(at)
    :tray | :screen => {}
  }
}

// The arrow keys pan, + and - zoom, and 0 shows the whole room.
pub fn steer_by_key(event: KeyEvent) {
  element = @canvas else return
  (width, height) = (F64(element.client_width), F64(element.client_height))

  // `gestures.key` leaves a key to whichever control has the focus. A button keeps the focus once
  // it's clicked, and has no use for these keys, so only a text field is left with them.
  key = KeyEvent { ..event, target_is_self: not event.in_text_field }
  @viewpoint.follow(gestures.key(key, width, height) else return)
}

pub view Stage() {
  <canvas
    role="img"
    aria-label="A ballroom seen from the ceiling, where guests stand in rings like petals."
    class="tool-{tools.chosen.name}"
    class.holding={@is_holding}
    on.mount={@canvas = element}
    on.pointerdown={press(event)}
    on.pointermove={move(event)}
    on.pointerup={lift(event)}
    on.pointercancel={cancel(event)}
    on.wheel.prevent={@viewpoint.follow(gestures.wheel(event, always_zooms: true))}
  ></canvas>
}
