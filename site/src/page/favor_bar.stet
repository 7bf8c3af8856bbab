// The bar that lists the open favors, with the host's score and the switch that turns them off.
import icons { Icon }
import ../party/favors { Favor, Favors, Kind, kind_of }
import ../party/party { Party }
import ./stage
import ./wording

var latest: Favors? = none
var is_on = true

pub fn refresh(party: Party) { @latest = party.favors }

fn switch_to(is_on: Bool) {
  @is_on = is_on
  stage.send(:switch_favors(is_on))
}

pub view FavorBar() {
  <section class="favors" class.off={not @is_on} aria-label="Favors asked of you">
    <header>
      <label>
        <input type="checkbox" role="switch" checked={@is_on} on.change={switch_to(checked)}/>
        "Favors"
      </label>
      if @latest?.book is some(book) {
        <p class="score">"{book.granted} granted, {book.missed} missed, run of {book.run}"</p>
      }
    </header>
    if @latest is some(shown) {
      <ul>
        for favor in shown.open key favor.number {
          <li><OpenFavor favor={favor} seconds={shown.seconds_left(favor)}/></li>
        }
      </ul>
      if shown.open.is_empty() {
        <p class="lull">
          if @is_on { "Nobody is asking for anything just now." } else { "You're only watching." }
        </p>
      }
    }
  </section>
}

view OpenFavor(favor: Favor, seconds: Int) {
  kind = kind_of(favor.wish)

  <div class="favor kind-{kind.name}" class.urgent={seconds <= 10}>
    <KindIcon kind={kind}/>
    <span class="seconds">"{seconds} s"</span>
    <span class="plea"><b>{wording.asker_of(favor)}</b> " wants {wording.wish_of(favor)}"</span>
  </div>
}

pub view KindIcon(kind: Kind) {
  match kind {
    :snack => <Icon name={icons.cookie}/>
    :story => <Icon name={icons.message_circle}/>
    :shelter => <Icon name={icons.shield}/>
  }
}
