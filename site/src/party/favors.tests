import ./fixtures { empty_floor }

// Passes beats in which nothing is fulfilled or retired.
fn wait(edit favors: Favors, beats: Int) {
  for _ in 0..beats { _ = favors.pass_beat([], []) }
}

// Waits until it's time, and has a guest who hasn't asked before ask for a snack.
fn ask_next(edit favors: Favors) -> Favor {
  while not favors.is_time_to_ask() { wait(edit favors, 1) }
  favors.ask(marks.of_guest(empty_floor(), favors.asked), :snack)
  favors.open.last() else panic("one has just been asked")
}

fn outcomes_in(favors: Favors) -> List<(Size, Outcome)> {
  favors.book.latest.map(ending => (ending.favor.number, ending.outcome))
}

test "each grant in a run takes 3 seconds off the next favor, down to 30, and a miss gives them back" {
  var favors = Favors(0)
  for seconds in [60, 57, 54, 51, 48, 45, 42, 39, 36, 33, 30] {
    favor = ask_next(edit favors)
    expect favors.seconds_left(favor) == seconds
    _ = favors.pass_beat([favor], [])
  }

  twelfth = ask_next(edit favors)
  expect favors.book.run == 11 and favors.seconds_left(twelfth) == 30
  wait(edit favors, 120)
  expect (favors.book.missed, favors.book.run, favors.book.longest_run) == (1, 0, 11)
  after_a_miss = ask_next(edit favors)
  expect favors.seconds_left(after_a_miss) == 60
}

test "a grant doesn't shorten a favor that's already open" {
  var favors = Favors(0)
  first = ask_next(edit favors)
  second = ask_next(edit favors)
  _ = favors.pass_beat([first], [])
  expect favors.open == [second] and favors.seconds_left(second) == 60
}

test "in a tie, a grant beats a withdrawal, which beats a miss" {
  (is_fulfilled, is_retired, outcome) = each(
    (true, true, Outcome.granted),
    (true, false, Outcome.granted),
    (false, true, Outcome.withdrawn),
    (false, false, Outcome.missed),
  )

  var favors = Favors(0)
  favor = ask_next(edit favors)
  wait(edit favors, 239)
  expect favors.open == [favor] and favors.seconds_left(favor) == 1
  endings = favors.pass_beat([favor].filter(_ => is_fulfilled), [favor].filter(_ => is_retired))
  expect endings == [Ending { favor, outcome }] and favors.open.is_empty()

  // It can't end again.
  expect favors.pass_beat([favor], [favor]).is_empty() and favors.book.ended() == 1
}

test "favors that end together count oldest first" {
  var favors = Favors(0)
  _ = ask_next(edit favors)
  second = ask_next(edit favors)
  third = ask_next(edit favors)
  wait(edit favors, 79)
  _ = favors.pass_beat([third, second], [])
  expect outcomes_in(favors) == [(2, :granted), (1, :granted), (0, :missed)]
  expect favors.book.run == 2
}

test "turning favors off withdraws the open ones and leaves the run, and they resume in ten seconds" {
  var favors = Favors(0)
  first = ask_next(edit favors)
  _ = favors.pass_beat([first], [])
  for _ in 0..2 { _ = ask_next(edit favors) }
  favors.turn_off()
  expect outcomes_in(favors) == [(2, :withdrawn), (1, :withdrawn), (0, :granted)]
  wait(edit favors, 1000)
  expect not favors.is_time_to_ask() and favors.book.run == 1

  favors.turn_on()
  wait(edit favors, 39)
  favors.turn_on()
  expect not favors.is_time_to_ask()
  wait(edit favors, 1)
  expect favors.is_time_to_ask()
}

test "the guest book keeps the last 20 endings, newest first" {
  var favors = Favors(0)
  for _ in 0..25 {
    favor = ask_next(edit favors)
    _ = favors.pass_beat([], [favor])
  }

  expect outcomes_in(favors) == List.filled_by(20, back => (Size(24 - back), Outcome.withdrawn))
  expect favors.asked == 25 and favors.book.withdrawn == 25
}
