// The guest book, which tells how the evening has gone.
import widgets/dialog
import ../party/favors { Favors }
import ./wording

pub view GuestBook(favors: Favors, on.close) {
  <dialog.Dialog class="book" aria-label="Guest book" on.close={on.close()}>
    <h3>"Guest book"</h3>
    <p>{wording.sum_of(favors)}</p>
    <p>"Longest run: {favors.book.longest_run}"</p>
    if favors.book.latest.is_empty() { <p class="blank">"No favor has ended yet."</p> }
    <ol aria-label="The latest endings, newest first" tabindex="0" autofocus>
      for ending in favors.book.latest key ending.favor.number {
        <li class="was-{ending.outcome.name}">{wording.news_of(ending)}</li>
      }
    </ol>
    <button class="primary" on.click={on.close()}>"Back to the party"</button>
  </dialog.Dialog>
}
