// Whole evenings of favors, with a host who sees to them and with none.
import shading { vec2 }
import ./favors { Favor }
import ./host { Act }
import ./party { Party, beat_seconds }
import ./room { distance }

// What a host does about a favor in this beat, who starts on it 4 seconds after it's asked.
fn acts_for(party: Party, favor: Favor) -> List<Act> {
  beats = party.favors.now - favor.asked_at - 16
  at = party.guests[favor.asker.find(party) else panic("an asker stays")].at
  match favor.wish {
    :snack if beats == 0 => [:take_tray(at + vec2(1.5, 0)), :let_go]
    :story(mark) if beats >= 0 and beats % 40 == 0 => {
      wearers = party.guests.filter(guest => guest.wearing == mark.find(party))
      nearest = wearers.min_by(guest => distance(guest.at, at)) else return []
      [:tap_glass(nearest.at)]
    }
    :shelter(mark) if beats == 0 => {
      between = at.mix(party.guests[mark.find(party) else panic("a bore stays")].at, 0.5)
      nearest = party.screens.min_by(screen => distance(screen.center, between)) else return []
      [:take_screen(nearest.center), :move_to(between), :let_go]
    }
    else => []
  }
}

test "in ten minutes a host grants at least three quarters of the favors, and luck at most one" {
  set_time_limit(5m)
  is_hosted = each(true, false)
  var party = Party(each(1, 2, 3)), ended = List<Size>()
  for _ in 0..10 * 60 * 4 {
    if is_hosted {
      for act in party.favors.open.flat_map(favor => acts_for(party, favor)) {
        host.perform(edit party, act)
      }
    }

    party.step(beat_seconds)
    (open, book) = (party.favors.open, party.favors.book)
    ended += book.latest[..book.ended() - ended.size].map(ending => ending.favor.number)
    expect party.favors.asked == open.size + book.granted + book.missed + book.withdrawn
    expect open.size <= 3
    expect (ended + open.map(favor => favor.number)).sorted()
      == List.filled_by(party.favors.asked, number => number)
  }

  granted = party.favors.book.granted
  expect party.favors.asked == 30
  expect if is_hosted { granted * 4 >= 30 * 3 } else { granted * 4 <= 30 }
}
