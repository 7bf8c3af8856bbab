// Guest 1 knows story 3, and guest 2 knows story 5.
fn two_tellers() -> Lore {
  var lore = Lore()
  lore.admit(1, 3)
  lore.admit(2, 5)
  lore
}

fn duet(first: u32, second: u32) -> List<Sound> {
  [Sound { teller: 1, story: 3, loudness: first }, Sound { teller: 2, story: 5, loudness: second }]
}

test "a story is learned when its last part is heard" {
  var lore = two_tellers()
  for _ in 0..parts_per_story {
    expect not lore.knows(0, 3)
    expect lore.listen(0, duet(50_000, 10_000))?.teller == 1
  }

  expect lore.knows(0, 3) and lore.parts_heard(0, 5) == 0
  expect lore.count_who_know(3) == 2
}

test "a voice that only ties with the noise isn't heard" {
  expect clearest(duet(14_000, 10_000)) is none
  expect clearest(duet(14_001, 10_000))?.story == 3
  expect clearest(duet(4000, 0)) is none
  expect clearest([]) is none
}

test "several quiet voices drown a louder one" {
  murmur = List.filled(5, Sound { teller: 2, story: 5, loudness: 10_000 })
  expect clearest(murmur + [Sound { teller: 1, story: 3, loudness: 50_000 }]) is none
}

test "nobody can pass on a story that they don't know" {
  var lore = two_tellers()
  _ = lore.listen(0, [Sound { teller: 2, story: 3, loudness: 900_000 }])
  expect lore.parts_heard(0, 3) == 0
}

test "a stale story is forgotten, and the others aren't" {
  var lore = two_tellers()
  lore.forget(3)
  expect lore.count_who_know(3) == 0 and lore.knows(2, 5)
}
