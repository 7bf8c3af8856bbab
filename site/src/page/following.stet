// Following one guest through the evening.
import icons { Icon }
import shading { Vec2 }
import widgets/toasts
import ../party/cabs { Offer }
import ../party/marks { GuestMark }
import ../party/names
import ../party/party { Party }
import ./panel { Swatch }
import ./portrait { Portrait }
import ./stage

pub var guest: GuestMark? = none

var latest: Portrait? = none

// Where the viewer has tapped since the last frame.
var tapped: Vec2? = none

// Whether the viewer has done something that the card doesn't show yet.
pub var is_stale = false

pub fn pick_at(place: Vec2) { (@tapped, @is_stale) = (place, true) }

// It does nothing while a tap is about to change the card, or it could take the wrong guest.
pub fn call_cab() {
  if @tapped is none and @latest?.cab == :available and @guest is some(followed) {
    stage.send(:call_cab(followed))
    @is_stale = true
  }
}

// Call this before the party moves on, while it's still as the viewer saw it.
pub fn settle_tap(party: Party) {
  if @tapped.take() is some(place) {
    @guest = party.guest_at(place).map(id => marks.of_guest(party, id))
  }
}

pub fn refresh(party: Party) {
  if @guest is some(followed) and followed.find(party) is none {
    toasts.show("{names.of_guest(followed.name)} has gone home.")
    stop()
  }

  @latest = @guest?.find(party).map(id => portrait.of(party, id))
  @is_stale = false
}

fn stop() { (@guest, @latest) = (none, none) }

pub view GuestCard() {
  if @latest is some(shown) {
    <section class="guest" aria-label="The guest you're following">
      <header>
        <h3>{shown.name}</h3>
        <button class="ghost icon small" aria-label="Stop following" on.click={stop()}>
          <Icon name={icons.x}/>
        </button>
      </header>
      if shown.is_offended { <p class="offended">"Offended by a missed favor"</p> }
      <p class="doing">{shown.doing}</p>
      <h2>"Wants"</h2>
      for (label, level) in shown.wants key label {
        <label>{label} <meter min="0" max="100" value={level}></meter></label>
      }
      <p class="known">
        "Knows {shown.stories.size.with_noun("story", "stories")}"
        for story in shown.stories { <Swatch story={story}/> }
      </p>
      <p>"Friends with {shown.friends}"</p>
      <CabButton offer={shown.cab}/>
    </section>
  } else {
    <p class="about">
      "Each petal is a guest, in the color of the story they last learned or told. They raise their voices to be heard, and split away when they can't hear. You're the host."
    </p>
  }
}

view CabButton(offer: Offer) {
  match offer {
    :available => <button class="cab" on.click={call_cab()}>"Call a cab"</button>
    :theirs => <p class="cab" role="status">"Leaving by cab"</p>
    :taken(other) => <button class="cab" disabled>
      "The cab is for {names.of_guest(other.name)}"
    </button>
    :in_a_favor => <button class="cab" disabled>"No cab until their favor ends"</button>
    :going_home => {}
  }
}
