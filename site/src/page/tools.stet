// The things that the viewer can take in hand, and the buttons that choose among them.
import icons { Icon }

pub table Tool | label: Str | hint: Str {
  tray         | "Snacks"   | "Press to set down a full tray, or drag it and hungry guests will follow."
  screen       | "Screens"  | "Drag a screen between loud circles. Hold it by an end to turn it."
  glass        | "Glass"    | "Tap beside a guest to hush the room, and their story becomes a toast."
  look         | "Look"     | "Tap a guest to follow them. Drag to move, and scroll or pinch to zoom."
}

pub var chosen = Tool.tray

pub fn choose(tool: Tool) { @chosen = tool }

pub view Toolbar() {
  <div class="tools" role="group" aria-label="What you're holding">
    for tool in Tool.all {
      <button aria-pressed={@chosen == tool} on.click={choose(tool)}>
        match tool {
          :tray => <Icon name={icons.hand_platter}/>
          :screen => <Icon name={icons.map}/>
          :glass => <Icon name={icons.wine}/>
          :look => <Icon name={icons.eye}/>
        }
        {tool.label}
      </button>
    }
  </div>
  <p class="hint">{@chosen.hint}</p>
}
