// The bar that lists the open favors, with the host's score and the switch that turns them off.
import icons { Icon }
import widgets/toasts
import ../party/favors { Favor, Favors, Kind, kind_of }
import ../party/party { Party }
import ./book { GuestBook }
import ./stage
import ./wording

var latest: Favors? = none
var is_on = true
var shows_book = false

pub fn refresh(party: Party) {
  announced = @latest?.book.ended() else 0
  for age, ending in reverse party.favors.book.latest {
    if age < party.favors.book.ended() - announced { toasts.show(wording.news_of(ending)) }
  }

  @latest = party.favors
}

fn switch_to(is_on: Bool) {
  @is_on = is_on
  stage.send(:switch_favors(is_on))
}

pub view FavorBar() {
  <section class="favors" class.off={not @is_on} aria-label="Favors asked of you">
    <header>
      <label>
        <input type="checkbox" role="switch" checked={@is_on} on.change={switch_to(checked)}/>
        "Favors"
      </label>
      if @latest?.book is some(score) {
        <p class="score">"{score.granted} granted, {score.missed} missed, run of {score.run}"</p>
        <button
          class="ghost icon small"
          aria-label="Guest book"
          data-tip="Guest book"
          on.click={@shows_book = true}
        >
          <Icon name={icons.book_open}/>
        </button>
      }
    </header>
    if @latest is some(shown) {
      <ul>
        for favor in shown.open key favor.number {
          <li><OpenFavor favor={favor} seconds={shown.seconds_left(favor)}/></li>
        }
      </ul>
      if shown.open.is_empty() {
        <p class="lull">
          if @is_on { "Nobody is asking for anything just now." } else { "You're only watching." }
        </p>
      }
    }
  </section>
  if @shows_book and @latest is some(shown) {
    <GuestBook favors={shown} on.close={@shows_book = false}/>
  }
}

view OpenFavor(favor: Favor, seconds: Int) {
  kind = kind_of(favor.wish)

  <div class="favor kind-{kind.name}" class.urgent={seconds <= 10}>
    <KindIcon kind={kind}/>
    <span class="seconds">"{seconds} s"</span>
    <span class="plea"><b>{wording.asker_of(favor)}</b> " wants {wording.wish_of(favor)}"</span>
  </div>
}

pub view KindIcon(kind: Kind) {
  match kind {
    :snack => <Icon name={icons.cookie}/>
    :story => <Icon name={icons.message_circle}/>
    :shelter => <Icon name={icons.shield}/>
  }
}
