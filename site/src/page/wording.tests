import ../party/fixtures { ask, empty_floor, miss_all, replace_guest }
import ../party/marks

test "an ending keeps the names and the title that it had, once guests and stories have gone" {
  var party = empty_floor()
  _ = ask(edit party, 0, :story(marks.of_story(party, 0)))
  _ = ask(edit party, 1, :shelter(marks.of_guest(party, 2)))
  miss_all(edit party)
  for id in 0..3 { replace_guest(edit party, id) }
  expect party.doors.arrivals == 3
  expect party.favors.book.latest.map(news_of) == [
    "Missed: Colonel Okafor never got shelter from Dr. Vasquez.",
    "Missed: Lady Ashby never got “The bishop and the goose”.",
  ]

  _ = ask(edit party, 5, :snack)
  expect sum_of(party.favors) == "3 asked = 1 open + 0 granted + 2 missed + 0 withdrawn"
}
