test "the party keeps the pace that's asked for, but doesn't make up for a long gap" {
  var evening = Evening(1)
  opening = evening.party.time
  for (seconds, pace, expected) in [
    (0.05, 1.0, 3), (0.05, 0.0, 3), (0.05, 4.0, 15), (600.0, 1.0, 31),
  ] {
    evening.advance(seconds, pace, Focus {})
    expect ((evening.party.time - opening) * 60.0).round() == F64(expected)
  }
}

expect seed_in("/?evening=7") == 7
expect seed_in("/?evening=7&from=a-friend") == 7
expect seed_in("/") is none
expect seed_in("/?evening=late") is none
