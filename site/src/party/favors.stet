// The favors that guests have asked of the host. Other modules can only change them through these
// methods. Time is counted in whole beats, so that a tie is exact.
import ./guest_book { Ending, GuestBook, Outcome }
import ./marks { GuestMark, StoryMark }
import ./party { beats_a_second }

const before_first_asking = 10 * beats_a_second
const between_askings = 20 * beats_a_second
const longest_time = 60 * beats_a_second
const shortest_time = 30 * beats_a_second
const cut_for_each_grant = 3 * beats_a_second
const offense_time = 120 * beats_a_second

// They take turns in this order.
pub type Kind = snack | story | shelter

pub fn Kind.next(self) -> Kind { Kind.all[(Int(self) + 1) % Kind.all.size] }

pub type Wish = snack | story(StoryMark) | shelter(bore: GuestMark)

pub table kind_of(wish: Wish) -> Kind {
  :snack      => :snack
  :story(_)   => :story
  :shelter(_) => :shelter
}

// `number` counts all the favors of the evening. Its time runs out in the beat that it's `due`.
pub data Favor { number: Size, asker: GuestMark, wish: Wish, asked_at: Int, due: Int }

pub fn Favor.names(self, guest: GuestMark) -> Bool { @asker == guest or @wish == :shelter(guest) }

pub data Offense { guest: GuestMark, until: Int }

// `open` and `offenses` have their oldest first. While favors are off, there's no `next_asking`.
pub type Favors {
  pub readonly open: List<Favor> = [],
  pub readonly asked: Size = 0,
  pub readonly book: GuestBook = GuestBook(),
  pub readonly offenses: List<Offense> = [],
  pub readonly turn: Kind = :snack,
  pub readonly now: Int,
  pub readonly next_asking: Int?,
}
  claim @asked == @open.size + @book.granted + @book.missed + @book.withdrawn
  // No favor stays open past its time.
  claim every favor in @open {
    favor.asked_at <= @now < favor.due <= favor.asked_at + longest_time
  }
  // No guest is named in two open favors.
  claim every guest: GuestMark { @open.count(favor => favor.names(guest)) <= 1 }
  // Each has a number of its own, and one that has ended never opens again.
  claim every number: Size {
    @open.count(favor => favor.number == number) <= (if number < @asked { 1 } else { 0 })
  }
  claim every method {
    @asked >= old @asked
      and every favor in @open { (old @open).has(favor) or favor.number >= old @asked }
  }

// The opening is beat 0.
pub fn Favors.new(beats_before_opening: Size) -> Favors {
  Favors { now: -beats_before_opening, next_asking: before_first_asking }
}

pub fn Favors.names(self, guest: GuestMark) -> Bool { @open.any(favor => favor.names(guest)) }

pub fn Favors.has_offended(self, guest: GuestMark) -> Bool {
  @offenses.any(offense => offense.guest == guest)
}

pub fn Favors.seconds_left(self, favor: Favor) -> Int {
  (favor.due - @now).ceil_div(beats_a_second)
}

pub fn Favors.is_time_to_ask(self) -> Bool { @next_asking is some(beat) and beat <= @now }

// Nobody fits any kind of favor, so nothing is asked this time.
pub fn Favors.skip_asking(edit self) {
  proved require @is_time_to_ask()

  @next_asking = @now + between_askings
}

pub fn Favors.ask(edit self, asker: GuestMark, wish: Wish) {
  proved require @is_time_to_ask()
  proved require not @names(asker) and if wish is :shelter(bore) { not @names(bore) }
  spec due = old @now + max(60 - 3 * old @book.run, 30) * beats_a_second
  claim @open == old @open + [Favor { number: old @asked, asker, wish, asked_at: @now, due }]

  time = max(longest_time - cut_for_each_grant * @book.run, shortest_time)
  @open.push(Favor { number: @asked, asker, wish, asked_at: @now, due: @now + time })
  @asked += 1
  @turn = kind_of(wish).next()
  @next_asking = @now + between_askings
}

table outcome_of(is_fulfilled: Bool, is_retired: Bool, is_due: Bool) -> Outcome? {
  true  | _     | _     => :granted
  false | true  | _     => :withdrawn
  false | false | true  => :missed
  false | false | false => none
}

// `fulfilled` has the favors whose askers now have what they asked for, and `retired` those whose
// stories are gone. It returns the endings of this beat, oldest first.
pub fn Favors.pass_beat(edit self, fulfilled: [Favor], retired: [Favor]) -> List<Ending> {
  claim @now == old @now + 1 and @asked == old @asked
  claim @open == (old @open).filter(
    favor => not fulfilled.has(favor) and not retired.has(favor) and favor.due > @now
  )
  claim @book.granted == old @book.granted + (old @open).count(favor => fulfilled.has(favor))
  claim @book.withdrawn
    == old @book.withdrawn
      + (old @open).count(favor => retired.has(favor) and not fulfilled.has(favor))

  @now += 1
  @offenses = @offenses.filter(offense => offense.until > @now)
  var endings = List<Ending>()
  for at, favor in @open {
    invariant @book.granted == old @book.granted + @open[..at].count(done => fulfilled.has(done))
    invariant @book.withdrawn
      == old @book.withdrawn
        + @open[..at].count(done => retired.has(done) and not fulfilled.has(done))
    invariant @book.ended() + @open[..at].count(
      done => outcome_of(fulfilled.has(done), retired.has(done), done.due <= @now) is none
    ) == old @book.ended() + at

    outcome = outcome_of(fulfilled.has(favor), retired.has(favor), favor.due <= @now) else continue
    @book.record(Ending { favor, outcome })
    endings.push(Ending { favor, outcome })
    if outcome == :missed {
      @offenses.push(Offense { guest: favor.asker, until: @now + offense_time })
    }
  }

  @open = @open.filter(
    favor => outcome_of(fulfilled.has(favor), retired.has(favor), favor.due <= @now) is none
  )
  endings
}

pub fn Favors.turn_off(edit self) {
  claim @open.is_empty() and @next_asking is none
  claim @book.withdrawn == old @book.withdrawn + old @open.size and @book.run == old @book.run

  for favor in replace(edit @open, []) { @book.record(Ending { favor, outcome: :withdrawn }) }
  @next_asking = none
}

pub fn Favors.turn_on(edit self) {
  if @next_asking is none { @next_asking = @now + before_first_asking }
}
