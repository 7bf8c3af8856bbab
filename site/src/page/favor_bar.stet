// The bar that lists the open favors, with the host's score and the switch that turns them off.
import icons { Icon }
import widgets/toasts
import ../party/favors { Favor, Favors, Kind, kind_of }
import ../party/party { Party }
import ../rules/ids { StoryId }
import ./book { GuestBook }
import ./stage
import ./wording

var latest: Favors? = none
var is_on = true
var shows_book = false

// The number of the favor that was picked last, and whether its asker has yet to be shown.
var picked: Size? = none
var is_seeking = false

pub fn refresh(party: Party) {
  announced = @latest?.book.ended() else 0
  for age, ending in reverse party.favors.book.latest {
    if age < party.favors.book.ended() - announced { toasts.show(wording.news_of(ending)) }
  }

  @latest = party.favors
}

// Picks the favor that's listed at this place, if there is one.
pub fn pick_listed(place: Size) {
  if @latest?.open.get(place) is some(favor) { pick(favor) }
}

fn pick(favor: Favor) { (@picked, @is_seeking) = (favor.number, true) }

// It's none once that favor has ended.
fn picked_in(party: Party) -> Favor? {
  party.favors.open.first_where(favor => favor.number == @picked)
}

pub fn settle_pick(party: Party) {
  if replace(edit @is_seeking, false) and picked_in(party)?.asker.find(party) is some(asker) {
    stage.bring_into_view(party.guests[asker].at)
  }
}

pub fn picked_story(party: Party) -> StoryId? {
  :story(mark) = (try picked_in(party)).wish else return none
  mark.find(party)
}

fn switch_to(is_on: Bool) {
  @is_on = is_on
  stage.send(:switch_favors(is_on))
}

pub view FavorBar() {
  <section class="favors" class.off={not @is_on} aria-label="Favors asked of you">
    <header>
      <label>
        <input type="checkbox" role="switch" checked={@is_on} on.change={switch_to(checked)}/>
        "Favors"
      </label>
      if @latest?.book is some(score) {
        <p class="score">"{score.granted} granted, {score.missed} missed, run of {score.run}"</p>
        <button
          class="ghost icon small"
          aria-label="Guest book"
          data-tip="Guest book"
          on.click={@shows_book = true}
        >
          <Icon name={icons.book_open}/>
        </button>
      }
    </header>
    if @latest is some(shown) {
      <ul>
        for favor in shown.open key favor.number {
          <li><OpenFavor favor={favor} seconds={shown.seconds_left(favor)}/></li>
        }
      </ul>
      if shown.open.is_empty() {
        <p class="lull">
          if @is_on { "Nobody is asking for anything just now." } else { "You're only watching." }
        </p>
      }
    }
  </section>
  if @shows_book and @latest is some(shown) {
    <GuestBook favors={shown} on.close={@shows_book = false}/>
  }
}

view OpenFavor(favor: Favor, seconds: Int) {
  kind = kind_of(favor.wish)

  <button
    class="plain favor kind-{kind.name}"
    class.urgent={seconds <= 10}
    aria-current={@picked == favor.number}
    on.click={pick(favor)}
  >
    <KindIcon kind={kind}/>
    <span class="seconds">"{seconds} s"</span>
    <span class="plea"><b>{wording.asker_of(favor)}</b> " wants {wording.wish_of(favor)}"</span>
  </button>
}

pub view KindIcon(kind: Kind) {
  match kind {
    :snack => <Icon name={icons.cookie}/>
    :story => <Icon name={icons.message_circle}/>
    :shelter => <Icon name={icons.shield}/>
  }
}
