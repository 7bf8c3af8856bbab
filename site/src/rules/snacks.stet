// Where every snack is. One is served onto a tray, taken into a hand and then eaten, and no other
// module can make one appear or vanish.
import ./ids { GuestId, TrayId, guest_count, tray_count }

pub const snacks_per_tray = 36

pub type Trayful = Int where 0 <= it <= snacks_per_tray

pub type Snacks {
  pub readonly served: Int = 0,
  pub readonly eaten: Int = 0,
  pub readonly on_tray: List<Trayful>,
  pub readonly in_hand: List<Bool>,
} where on_tray.size == tray_count and in_hand.size == guest_count
  claim @served == @on_tray.sum() + @in_hand.count(is_held => is_held) + @eaten
  claim @eaten >= 0

pub fn Snacks.new() -> Snacks {
  claim result.served == 0 and result.eaten == 0

  Snacks { on_tray: List.filled(tray_count, 0), in_hand: List.filled(guest_count, false) }
}

// The snacks that are held, on trays and in hands.
pub fn Snacks.held(self) -> Int {
  claim @served == result + @eaten

  @on_tray.sum(left => Int(left)) + @in_hand.count(is_held => is_held)
}

pub fn Snacks.refill(edit self, tray: TrayId) {
  claim @on_tray[tray] == snacks_per_tray
  claim @served == old @served + snacks_per_tray - old @on_tray[tray]
  claim @eaten == old @eaten and @in_hand == old @in_hand
  claim every other in 0..tray_count { other == tray or @on_tray[other] == old @on_tray[other] }

  @served += snacks_per_tray - @on_tray[tray]
  @on_tray[tray] = snacks_per_tray
}

// A guest holds one snack at a time.
pub fn Snacks.offer(edit self, tray: TrayId, guest: GuestId) -> Bool {
  claim result == (old @on_tray[tray] > 0 and not old @in_hand[guest])
  claim if result { @in_hand[guest] and @on_tray[tray] == old @on_tray[tray] - 1 }
  claim if not result { identical(self, old self) }
  claim @served == old @served and @eaten == old @eaten
  claim every other in 0..tray_count { other == tray or @on_tray[other] == old @on_tray[other] }
  claim every other in 0..guest_count { other == guest or @in_hand[other] == old @in_hand[other] }

  if @on_tray[tray] == 0 or @in_hand[guest] { return false }
  @on_tray[tray] -= 1
  @in_hand[guest] = true
  true
}

pub fn Snacks.eat(edit self, guest: GuestId) {
  claim not @in_hand[guest]
  claim @eaten == old @eaten + (if old @in_hand[guest] { 1 } else { 0 })
  claim @served == old @served and @on_tray == old @on_tray
  claim every other in 0..guest_count { other == guest or @in_hand[other] == old @in_hand[other] }

  if not @in_hand[guest] { return }
  @in_hand[guest] = false
  @eaten += 1
}
