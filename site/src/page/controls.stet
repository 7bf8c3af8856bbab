// The pace of the evening, the sound, the help and the keyboard.
import icons { Icon }
import widgets/dialog
import widgets/shortcuts { Command }
import ../draw/focus { Lens }
import ../party/favors { Kind }
import ./chimes
import ./favor_bar
import ./following
import ./lenses
import ./stage
import ./tools { Tool }

var is_paused = false
var is_hurried = false
var shows_help = false
var listener = shortcuts.Listener()

// How many seconds pass in the ballroom for each of the viewer's.
pub live pace = if @is_paused { 0.0 } else if @is_hurried { 4.0 } else { 1.0 }

type Order =
  | hold(Tool)
  | move(across: F64, down: F64)
  | use_tool
  | pick_favor(place: Size)
  | call_cab
  | show(Lens)
  | pause
  | hurry
  | sound
  | help

const commands: List<Command<Order>> = [
  Command { id: :hold(:tray), label: "Carry snacks", keys: "1" },
  Command { id: :hold(:screen), label: "Move screens", keys: "2" },
  Command { id: :hold(:glass), label: "Tap a glass", keys: "3" },
  Command { id: :hold(:look), label: "Look around", keys: "4" },
  Command { id: :pick_favor(0), label: "Find the first asker", keys: "5" },
  Command { id: :pick_favor(1), label: "Find the second asker", keys: "6" },
  Command { id: :pick_favor(2), label: "Find the third asker", keys: "7" },
  Command { id: :move(0.0, -1.0), label: "Cursor up", keys: "w" },
  Command { id: :move(-1.0, 0.0), label: "Cursor left", keys: "a" },
  Command { id: :move(0.0, 1.0), label: "Cursor down", keys: "s" },
  Command { id: :move(1.0, 0.0), label: "Cursor right", keys: "d" },
  Command { id: :use_tool, label: "Use the tool, or let go", keys: "e" },
  Command { id: :call_cab, label: "Call a cab", keys: "g" },
  Command { id: :show(:noise), label: "Show the noise", keys: "n" },
  Command { id: :show(:carpet), label: "Show the carpet", keys: "c" },
  Command { id: :pause, label: "Pause", keys: "p" },
  Command { id: :hurry, label: "Hurry the evening", keys: "f" },
  Command { id: :sound, label: "Sound", keys: "m" },
  Command { id: :help, label: "Help", keys: "?" },
]

fn obey(order: Order) {
  match order {
    :hold(tool) => tools.choose(tool)
    :move(across, down) => _ = stage.move_cursor(across, down)
    :use_tool => stage.use_tool_at_cursor()
    :pick_favor(place) => favor_bar.pick_listed(place)
    :call_cab => following.call_cab()
    :show(lens) => lenses.choose(if lenses.lens == lens { :party } else { lens })
    :pause => @is_paused = not @is_paused
    :hurry => @is_hurried = not @is_hurried
    :sound => chimes.toggle()
    :help => @shows_help = true
  }
}

pub fn press_key(event: KeyEvent) {
  if @listener.press(event, commands) is some(order) {
    // Only the cursor goes on moving while its key is held.
    if not event.repeat or order is :move(_, _) { obey(order) }
  } else {
    stage.steer_by_key(event)
  }
}

pub view Controls() {
  <div class="controls">
    <Switch label="Pause" is_on={@is_paused} on.click={obey(:pause)}>
      <Icon name={icons.pause}/>
    </Switch>
    <Switch label="Hurry the evening" is_on={@is_hurried} on.click={obey(:hurry)}>
      <Icon name={icons.fast_forward}/>
    </Switch>
    <Switch label="Sound" is_on={chimes.is_on} on.click={obey(:sound)}>
      <Icon name={icons.music}/>
    </Switch>
    <button class="ghost icon" aria-label="Help" data-tip="Help" on.click={obey(:help)}>"?"</button>
  </div>
  if @shows_help { <Help/> }
}

view Switch(label: Str, is_on: Bool, children: view(), ...button) {
  <button class="ghost icon" aria-label={label} data-tip={label} aria-pressed={is_on} ...>
    children()
  </button>
}

table way_to_grant(kind: Kind) -> Str {
  :snack   => "A snack: set a tray down beside the asker."
  :story   => "A story: pick the favor to mark who wears it, and tap a glass on the wearer who's nearest the asker. Do it again until the story reaches them."
  :shelter => "Shelter: drag a screen across the line to the bore, and keep it there for 10 seconds."
}

view Help() {
  <dialog.Dialog class="help" aria-label="How to read the room" on.close={@shows_help = false}>
    // The focus starts here, so that a help that has to scroll opens at its top.
    <h3 tabindex="-1" autofocus>"How to read the room"</h3>
    <ul>
      <li>"The open, bright petal of a ring is its speaker. Jagged ripples mean shouting."</li>
      <li>"A story tints a petal as it's heard above the noise, and fills it once it's known."</li>
      <li>"A thin, furled petal can't hear. A ring with several of those will bud in two."</li>
      <li>
        "A halo marks a newcomer. Once they're in a circle, tap a glass on them while they still wear their halo's color."
      </li>
      <li>"To bring a newcomer sooner, follow a guest and call them a cab."</li>
      <li>"Snacks draw a crowd, cheer it up and keep it quiet, until they run out."</li>
      <li>"Rosettes grow in the carpet under good company, and fade without it."</li>
    </ul>
    <h3>"How to grant a favor"</h3>
    <ul class="ways">
      for kind in Kind.all {
        <li class="kind-{kind.name}"><favor_bar.KindIcon kind={kind}/>{way_to_grant(kind)}</li>
      }
    </ul>
    <p>
      "Pick a favor to find its asker. Each grant in a run leaves less time for the next, and a guest whose favor is missed is offended."
    </p>
    <shortcuts.Sheet commands={commands}/>
    <p>"The arrow keys move the view, + and - zoom, and 0 shows the whole room."</p>
    <button class="primary" on.click={@shows_help = false}>"Back to the party"</button>
  </dialog.Dialog>
}
