// What the page says about favors. It goes by the favor alone, so the words outlast the guests and
// the stories that they name.
import ../party/favors { Favor, Favors }
import ../party/guest_book { Ending }
import ../party/names

pub fn asker_of(favor: Favor) -> Text { names.of_guest(favor.asker.name) }

pub fn wish_of(favor: Favor) -> Text {
  match favor.wish {
    :snack => "a snack"
    :story(story) => "“{names.of_story(story.number)}”"
    :shelter(bore) => "shelter from {names.of_guest(bore.name)}"
  }
}

pub fn news_of(ending: Ending) -> Text {
  (asker, wish) = (asker_of(ending.favor), wish_of(ending.favor))
  match ending.outcome {
    :granted => "Granted: {asker} got {wish}."
    :missed => "Missed: {asker} never got {wish}."
    :withdrawn => "Withdrawn: {asker} no longer asks for {wish}."
  }
}

pub fn sum_of(favors: Favors) -> Text {
  book = favors.book
  "{favors.asked} asked = {favors.open.size} open + {book.granted} granted + {book.missed} missed + {book.withdrawn} withdrawn"
}
