test "a snack goes from the tray to a hand, and is eaten once" {
  var snacks = Snacks()
  expect not snacks.offer(0, 9)
  snacks.refill(0)
  expect snacks.offer(0, 9)
  expect not snacks.offer(0, 9)
  expect (snacks.served, snacks.held(), snacks.eaten) == (36, 36, 0)

  snacks.eat(9)
  snacks.eat(9)
  expect (snacks.served, snacks.held(), snacks.eaten) == (36, 35, 1)
}

test "a refill serves only what the tray lacks" {
  var snacks = Snacks()
  snacks.refill(2)
  expect snacks.offer(2, 0) and snacks.offer(2, 1)
  snacks.refill(2)
  expect snacks.served == 38 and snacks.on_tray == [0, 0, 36, 0]
}
