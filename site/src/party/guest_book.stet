// How the evening's favors have ended.
import ./favors { Favor }

pub const endings_kept = 20

pub type Outcome = granted | missed | withdrawn

// A favor keeps the names and the title that it was asked with.
pub data Ending { favor: Favor, outcome: Outcome }

// `run` counts the grants since the last miss. The newest of the `latest` comes first.
pub type GuestBook {
  pub readonly granted: Size = 0,
  pub readonly missed: Size = 0,
  pub readonly withdrawn: Size = 0,
  pub readonly run: Size = 0,
  pub readonly longest_run: Size = 0,
  pub readonly latest: List<Ending> = [],
}
  claim @run <= @longest_run <= @granted
  claim @latest.size == min(@granted + @missed + @withdrawn, endings_kept)

pub fn GuestBook.new() -> GuestBook { GuestBook {} }

pub fn GuestBook.ended(self) -> Size { @granted + @missed + @withdrawn }

pub fn GuestBook.record(edit self, ending: Ending) {
  claim @granted == old @granted + (if ending.outcome == :granted { 1 } else { 0 })
  claim @missed == old @missed + (if ending.outcome == :missed { 1 } else { 0 })
  claim @withdrawn == old @withdrawn + (if ending.outcome == :withdrawn { 1 } else { 0 })

  // Only a miss ends a run.
  claim @run == if ending.outcome == :missed { 0 } else { old @run + @granted - old @granted }
  claim @longest_run == max(old @longest_run, @run)
  claim @latest[0] == ending and every at in 1..@latest.size { @latest[at] == old @latest[at - 1] }

  match ending.outcome {
    :granted => (@granted, @run) = (@granted + 1, @run + 1)
    :missed => (@missed, @run) = (@missed + 1, 0)
    :withdrawn => @withdrawn += 1
  }

  @longest_run = max(@longest_run, @run)
  @latest.insert(0, ending)
  @latest.truncate(endings_kept)
}
