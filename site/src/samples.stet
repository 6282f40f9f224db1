// How many pencils have been waiting over the last day, by how many coats they have. It's what the
// strip's chart shows.
import ./rules/factory { Factory }
import ./rules/plan { coats_in, most_coats, seconds_per_hour }

pub const hours_kept = 24
const samples_per_hour = 12
pub const most_samples = hours_kept * samples_per_hour

// The pencils that were waiting with no coats, one coat, and so on.
pub type Sample = [Int; most_coats + 1]

// The oldest sample is first.
pub type Samples { pub readonly all: List<Sample> = [] }

pub fn Samples.new() -> Samples { Samples {} }

// Call this after each of the factory's seconds.
pub fn Samples.watch(edit self, factory: Factory) {
  if factory.now % (seconds_per_hour / samples_per_hour) != 0 { return }
  var sample: Sample = [0; most_coats + 1]
  for lane in factory.lanes { sample[coats_in(lane.history)] += lane.waiting.size }
  if @all.size == most_samples { _ = @all.remove(0) }
  @all.push(sample)
}

// The most that were waiting in any sample. More may have waited between two of them.
pub fn Samples.peak(self) -> Int { @all.map(sample => sample.sum()).max() else 0 }

// The outline of the pencils that have at least this many coats, as points from left to right. The
// newest sample is at x = most_samples, and y is a count.
pub fn Samples.skyline(self, coats: Size) -> List<(Int, Int)> {
  first = most_samples - @all.size + 1
  List.filled_by(@all.size, k => (first + k, @all[k][coats..].sum()))
}
