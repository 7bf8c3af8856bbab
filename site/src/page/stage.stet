// The canvas. It turns the pointer into the host's acts, or into moves of the viewpoint.
import browser
import shading { Camera2d, Vec2 }
import extra/gestures
import ../party/host { Act }
import ./chimes
import ./following
import ./tools
import ./viewpoint { Viewpoint }

// A key moves the cursor by this many pixels.
const cursor_step = 15.0

pub var canvas: HTMLCanvasElement? = none

var viewpoint = Viewpoint()
var pointers = gestures.Pointers.new()
var is_holding = false

// Where a finger has landed that may yet turn out to be half of a pinch.
var landed: Vec2? = none

// The keys' stand-in for a pointer, in pixels from the middle of the canvas. It shows from the
// first key that uses it until a pointer is pressed.
var cursor: (F64, F64)? = none

// What the viewer has done since the last frame.
var acts: List<Act> = []

pub fn send(act: Act) { @acts.push(act) }

pub fn take_acts() -> List<Act> { replace(edit @acts, []) }

pub fn camera_for(element: HTMLCanvasElement) -> Camera2d {
  @viewpoint.resize(F64(element.client_width), F64(element.client_height))
  @viewpoint.camera()
}

// A second finger puts down whatever the first was holding, so that the two can pinch.
fn press(event: PointerEvent) {
  @pointers.press(event)
  @cursor = none
  let_go()
  if @pointers.count() > 1 or event.button != 0 { return }

  at = @viewpoint.place_under(event.x, event.y)
  if event.touch { @landed = at } else { take_up(at) }
}

fn move(event: PointerEvent) {
  motion = @pointers.move(event)
  if motion is not none and @landed.take() is some(start) { take_up(start) }
  if @is_holding and @cursor is none {
    @acts.push(:move_to(@viewpoint.place_under(event.x, event.y)))
  } else if motion is some(drag) {
    @viewpoint.follow(drag)
  }
}

fn lift(event: PointerEvent) {
  if @landed.take() is some(start) { take_up(start) }
  let_go()
  is_tap = @pointers.lift(event) and event.button == 0
  if is_tap { tap(@viewpoint.place_under(event.x, event.y)) }
}

fn cancel(event: PointerEvent) {
  let_go()
  @pointers.cancel(event)
}

fn take_up(at: Vec2) {
  match tools.chosen {
    :tray => @acts.push(:take_tray(at))
    :screen => @acts.push(:take_screen(at))
    :glass | :look => return
  }

  @is_holding = true
}

fn let_go() {
  @landed = none
  if replace(edit @is_holding, false) { @acts.push(:let_go) }
}

fn tap(at: Vec2) {
  match tools.chosen {
    :glass => {
      @acts.push(:tap_glass(at))
      chimes.ring_glass()
    }
    :look => following.pick_at(at)
    :tray | :screen => {}
  }
}

// Moves the cursor by this many steps, along with anything that it holds, and returns its place in
// the room.
pub fn move_cursor(across: F64, down: F64) -> Vec2? {
  element = try @canvas
  (half_width, half_height) = (F64(element.client_width) / 2.0, F64(element.client_height) / 2.0)
  if @cursor is none { let_go() }
  (from_x, from_y) = @cursor else (0.0, 0.0)
  x = (from_x + across * cursor_step).clamp(-half_width, half_width)
  y = (from_y + down * cursor_step).clamp(-half_height, half_height)
  @cursor = (x, y)

  at = @viewpoint.place_under(half_width + x, half_height + y)
  if @is_holding { @acts.push(:move_to(at)) }
  at
}

// One press takes up a tray or a screen, and the next puts it down.
pub fn use_tool_at_cursor() {
  at = move_cursor(0.0, 0.0) else return
  if @is_holding { return let_go() }
  take_up(at)
  tap(at)
}

// The arrow keys pan, + and - zoom, and 0 shows the whole room.
pub fn steer_by_key(event: KeyEvent) {
  element = @canvas else return
  (width, height) = (F64(element.client_width), F64(element.client_height))

  // `gestures.key` leaves a key to whichever control has the focus. A button keeps the focus once
  // it's clicked, and has no use for these keys, so only a text field is left with them.
  key = KeyEvent { ..event, target_is_self: not event.in_text_field }
  @viewpoint.follow(gestures.key(key, width, height) else return)
  if @cursor is not none { _ = move_cursor(0.0, 0.0) }
}

pub fn bring_into_view(place: Vec2) {
  @viewpoint.center_on(place)
  if @cursor is not none { _ = move_cursor(0.0, 0.0) }
}

pub view Stage() {
  <canvas
    role="img"
    aria-label="A ballroom seen from the ceiling, where guests stand in rings like petals."
    class="tool-{tools.chosen.name}"
    class.holding={@is_holding}
    on.mount={@canvas = element}
    on.pointerdown={press(event)}
    on.pointermove={move(event)}
    on.pointerup={lift(event)}
    on.pointercancel={cancel(event)}
    on.wheel.prevent={@viewpoint.follow(gestures.wheel(event, always_zooms: true))}
  ></canvas>
  if @cursor is some((x, y)) {
    <div class="cursor" class.holding={@is_holding} style.left="{x}px" style.top="{y}px"></div>
  }
}
