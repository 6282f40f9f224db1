// How many pencils were waiting at the end of each second of the last four hours.
import ./rules/plan { seconds_per_hour }
import ./rules/preference { Time }

const seconds_kept = 4 * seconds_per_hour

// Each second's count takes the place of the one from four hours before. No pencil waited before
// the factory opened. The page copies the counts on each frame, which is much quicker for u16s.
pub type Tally { counts: List<u16> }
  claim @counts.size == seconds_kept

pub fn Tally.new() -> Tally { Tally { counts: List.filled(seconds_kept, 0) } }

// The count for one of the seconds that are kept.
pub spec fn Tally.at(self, second: Int) -> Int { @counts[second.floor_mod(seconds_kept)] }

// Call this after each of the factory's seconds.
pub fn Tally.record(edit self, now: Time, waiting: Int) {
  @counts[now % seconds_kept] = u16(waiting)
}

pub fn Tally.peak(self) -> Int {
  @counts.max() else panic("a tally has a count for each second")
}

// Whatever the time is, the peak is the count for some second of the last four hours.
pub proof fn peak_is_recent(tally: Tally, now: Time) {
  claim any second in now - 4 * 3600 + 1..=now { tally.at(second) == tally.peak() }

  spec place = tally.counts.find_where(count => count == tally.peak()) else 0
  prove tally.at(now - (now - place).floor_mod(seconds_kept)) == tally.peak()
}
