// The viewer's choice of what to look at.
import ../draw/focus { Lens }
import ../party/marks { StoryMark }

pub var lens = Lens.party
pub var story: StoryMark? = none

pub fn choose(chosen: Lens) { @lens = chosen }

pub fn toggle_story(chosen: StoryMark) {
  @story = if @story == chosen { none } else { chosen }
}

pub view Lenses() {
  <div class="segmented" role="group" aria-label="What to show">
    for choice in Lens.all {
      <button aria-pressed={@lens == choice} on.click={choose(choice)}>{choice.label}</button>
    }
  </div>
}
