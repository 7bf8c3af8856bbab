import shading { vec2 }
import ../party/acoustics { Voice }
import ../party/fixtures {
  add_circle, empty_floor, play_until, replace_guest, run_for, stand_at_a_door,
}
import ../party/host
import ../party/toast { Toast }

test "the report's figures are those of the party" {
  var party = empty_floor()
  _ = [add_circle(edit party, 0, 4, vec2(0, 0)), add_circle(edit party, 4, 4, vec2(9, 0))]
  party.voices = [Voice { teller: 0, story: none, at: vec2(0, 0), power: 2.4 }]
  for id in 0..100 { party.guests[id].wants.news = 1 }
  for id in 0..3 { party.lore.admit(id, 6) }
  party.snacks.refill(0)
  expect party.snacks.offer(0, 1) and party.snacks.offer(0, 2)
  party.snacks.eat(1)

  report = of(party)
  expect (report.circles, report.cheer, report.din) == (2, 75, 25)
  expect (report.served, report.held, report.eaten) == (36, 35, 1)
  expect report.stories.map(line => line.known_by) == [0, 3, 0, 0, 0, 0, 0, 0]
  expect report.stories[1].title == "The heiress and the duel"
  expect report.learners_since(of(empty_floor()))[..2] == [(7, 0), (6, 3)]
}

test "two newcomers who come a beat apart are both reported, in order and once" {
  var party = empty_floor()
  expect arrival_news(party, 0).is_empty()
  for id in [60, 50] {
    stand_at_a_door(edit party, id)
    party.step(0.25)
  }

  expect arrival_news(party, 0) == [
    "{name_of(party, 60)} arrives with “The mayor and the pearls”.",
    "{name_of(party, 50)} arrives with “The widow and the ghost”.",
  ]

  expect arrival_news(party, 1) == arrival_news(party, 0)[1..] and arrival_news(party, 2).is_empty()
}

test "newcomers are reported in order when the stories' colors start over" {
  var party = empty_floor()
  for id in 0..9 { replace_guest(edit party, id) }
  expect arrival_news(party, 7) == [
    "{name_of(party, 7)} arrives with “The spy and the balloon”.",
    "{name_of(party, 8)} arrives with “The twins and the wrong train”.",
  ]
}

test "a toast is reported only once it's over" {
  var party = empty_floor()
  toast = Toast { at: vec2(0, 0), giver: 5, story: marks.of_story(party, 0), learners: 1 }
  party.toast = Toast { ..toast, age: 7 }
  expect toast_news(party) is none
  party.toast = Toast { ..toast, age: 8.5 }
  expect toast_news(party) == "1 guest learned “The bishop and the goose” from Aunt Tanaka."
}

test "a toast is reported by its own story, even if a newcomer has just retired that" {
  var party = empty_floor()
  _ = add_circle(edit party, 0, 4, vec2(0, 0))
  party.lore.admit(0, 0)
  party.guests[0].wearing = 0
  party.rings[0].turn_left = 3
  host.perform(edit party, :tap_glass(party.guests[0].at))
  run_for(edit party, 7)
  stand_at_a_door(edit party, 50)
  run_for(edit party, 1)
  expect toast_news(party) == "399 guests learned “The bishop and the goose” from Lady Ashby."
}

test "in evening 4, the newcomer Judge Vane toasts with the story that he wears by now" {
  set_time_limit(5m)
  var party = Party(4)
  play_until(edit party, 16.0)
  expect arrival_news(party, 0) == ["Judge Vane arrives with “The mayor and the pearls”."]
  host.perform(edit party, :tap_glass(vec2(24.7, 1)))
  play_until(edit party, 24.5)
  expect toast_news(party) == "6 guests learned “The twins and the soufflé” from Judge Vane."
}

test "the Noise gauge changes its word at 18, 38 and 60 percent" {
  expect [17, 18, 37, 38, 59, 60].map(din => Text(din_word(din)))
    == ["Murmur", "Chatter", "Chatter", "Clamor", "Clamor", "Roar"]
}
