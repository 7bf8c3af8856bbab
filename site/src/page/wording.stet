// What the page says about favors. It goes by the favor alone, so the words outlast the guests and
// the stories that they name.
import ../party/favors { Favor, Wish }
import ../party/names

pub fn asker_of(favor: Favor) -> Text { names.of_guest(favor.asker.name) }

pub fn wish_of(favor: Favor) -> Text {
  match favor.wish {
    :snack => "a snack"
    :story(story) => "“{names.of_story(story.number)}”"
    :shelter(bore) => "shelter from {names.of_guest(bore.name)}"
  }
}
