import shading { vec2 }
import ../rules/stories { Sound }
import ./fixtures {
  add_circle, ask, empty_floor, outcome_of, play_steps, replace_guest, run_for, set_tray,
}
import ./guest { Guest }
import ./host
import ./marks
import ./screen
import ./trays

test "a tray by evening 3's first asker grants their favor, and their circle then wants nothing" {
  var party = Party(3)
  run_for(edit party, 14)
  favor = copy party.favors.open[0]
  asker = favor.asker.find(party) else panic("an asker stays")
  host.perform(edit party, :take_tray(party.guests[asker].at + vec2(1.5, 0)))
  host.perform(edit party, :let_go)
  while not party.snacks.in_hand[asker] {
    expect party.favors.open == [favor]
    party.step(0.25)
  }

  expect party.snacks.eaten > 0 and outcome_of(party, favor) == :granted
  circle = party.circles.circle_of(asker) else panic("they're still in a circle")
  for id, guest in party.guests {
    expect (guest.wants == Wants {}) == (party.circles.circle_of(id) == circle)
  }

  expect party.stars.size == 1 and (party.stars[0].center - party.guests[asker].at).length() < 1.5
  while party.favors.open.is_empty() { party.step(0.25) }
  expect party.favors.seconds_left(party.favors.open[0]) == 57
}

test "snacks that others take grant nothing, and the asker is served before them" {
  var party = empty_floor()
  _ = add_circle(edit party, 0, 6, vec2(0, 0))
  favor = ask(edit party, 5, :snack)
  party.snacks.refill(0)
  expect party.snacks.offer(0, 0)
  settle(edit party)
  expect outcome_of(party, favor) is none

  for id in 0..6 { party.guests[id].appetite = 1 }
  party.guests[9] = Guest { at: vec2(3, 1), appetite: 1 }
  set_tray(edit party, 0, vec2(3, 0))
  while party.snacks.on_tray[0] == 35 { trays.serve_and_eat(edit party) }
  settle(edit party)
  expect outcome_of(party, favor) == :granted
}

test "an asker who has left their circle gets the star where they stand, for seven minutes" {
  var party = empty_floor()
  party.guests[5] = Guest { at: vec2(3, 4), wants: Wants { news: 1, quiet: 1 } }
  _ = ask(edit party, 5, :snack)
  party.snacks.refill(0)
  expect party.snacks.offer(0, 5)
  settle(edit party)
  expect party.stars == [Star { center: vec2(3, 4) }] and party.guests[5].wants == Wants {}

  for _ in 0..210 * 4 { carpet.remember(edit party) }
  expect (party.stars[0].luster - 0.5).abs() < 0.001
  for _ in 0..209 * 4 { carpet.remember(edit party) }
  expect party.stars.size == 1
  for _ in 0..5 { carpet.remember(edit party) }
  expect party.stars.is_empty()
}

// Guest 1 has a grant behind them, has heard 19 parts of story 0, and has a beat left for the last.
fn nearly_told() -> (Party, Favor) {
  var party = empty_floor()
  first = ask(edit party, 2, :snack)
  _ = party.favors.pass_beat([first], [])
  _ = add_circle(edit party, 0, 4, vec2(0, 0))
  party.lore.admit(0, 0)
  favor = ask(edit party, 1, :story(marks.of_story(party, 0)))
  for _ in 0..19 {
    _ = party.lore.listen(1, [Sound { teller: 0, story: 0, loudness: 1_000_000 }])
  }

  for _ in 0..57 * 4 - 1 { settle(edit party) }
  (party, favor)
}

test "a story is granted if its last part is heard just as the time runs out, and not without it" {
  is_told = each(true, false)
  var (party, favor) = nearly_told()
  expect party.favors.open == [favor]
  party.rings[0].turn_left = if is_told { 0 } else { 5 }
  party.step(0.25)
  expect outcome_of(party, favor) == (if is_told { :granted } else { :missed })
}

test "a story that's retired first is withdrawn, even if the asker knows the new one of its color" {
  var (party, favor) = nearly_told()
  replace_guest(edit party, 50)
  party.lore.admit(1, 0)
  settle(edit party)
  expect outcome_of(party, favor) == :withdrawn and party.favors.book.run == 1
  expect party.favors.offenses.is_empty()
  expect party.favors.book.latest[0].favor.wish is :story(mark) and mark.number == 0
}

// Guests 0 and 4 are in circles to the left and the right of the middle of the room.
fn beside_a_bore() -> (Party, Favor) {
  var party = empty_floor()
  _ = [add_circle(edit party, 0, 4, vec2(-4, 0)), add_circle(edit party, 4, 4, vec2(4, 0))]
  favor = ask(edit party, 0, :shelter(marks.of_guest(party, 4)))
  (party, favor)
}

test "shelter takes ten unbroken seconds, and even a break between two beats starts it over" {
  (before, away) = each((540, 60), (545, 1))
  var (party, favor) = beside_a_bore()
  (between, aside) = (screen.standing(0, 0, 1.57), screen.standing(0, 15, 1.57))
  for (place, steps) in [(between, before), (aside, away), (between, 599)] {
    party.screens[0] = place
    play_steps(edit party, steps)
  }

  expect outcome_of(party, favor) is none

  // Once it has lasted, the next beat grants it, wherever the screen is by then.
  play_steps(edit party, 1)
  party.screens[0] = aside
  play_steps(edit party, (15 - (before + away) % 15) % 15)
  expect outcome_of(party, favor) == :granted
}
