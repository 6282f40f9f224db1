// The figures that the page shows, all taken at one moment.
import ./rules/plan { seconds_per_hour }
import ./samples { Samples }
import ./tally { peak_is_recent }
import ./verdict { Verdict }
import ./world { World }

// `heaps` has the size of each step's heap, and `riding` includes the pencils inside booths.
// `peak` is the most that have waited at once in the last four hours.
pub data Report {
  clock: Text,
  verdict: Verdict,
  peak: Int,
  all_have_time_to_spare: Bool,
  poured: Int,
  riding: Int,
  waiting: Int,
  shipped: Int,
  swept: Int,
  heaps: List<Int>,
  starved: List<Size>,
  samples: Samples,
}

pub fn Report.new(world: World) -> Report {
  claim result.poured == result.riding + result.waiting + result.shipped + result.swept
  claim result.poured == world.factory.poured and result.shipped == world.factory.shipped
  claim result.swept == world.factory.swept and result.waiting == result.heaps.sum()
  claim result.heaps == world.factory.lanes.map(lane => lane.waiting.size)

  // The verdict is "Overloaded" just when some booth is.
  claim (result.verdict == :overloaded) == any booth in 0..world.factory.plan.booths.size {
    world.factory.plan.work_and_cleaning(booth) > 3600
  }

  claim result.all_have_time_to_spare == every booth in 0..world.factory.plan.booths.size {
    world.factory.plan.work_and_cleaning(booth) < 3600
  }

  // The peak is the most that are waiting now, or were at the end of any second of four hours.
  spec now = world.factory.now
  claim result.waiting <= result.peak
  claim every second in now - 4 * 3600 + 1..=now { world.tally.at(second) <= result.peak }
  claim any second in now - 4 * 3600 + 1..=now { world.tally.at(second) == result.peak }

  claim if result.verdict == :calm { result.waiting < 150 and result.peak < 150 }
  claim if result.verdict == :sloshing { result.peak >= 150 }
  claim if result.verdict == :choked { result.riding + result.waiting > 4850 }
  claim result.starved == world.starved_booths()

  factory = world.factory
  plan = factory.plan
  peak = world.tally.peak()
  proof peak_is_recent(world.tally, factory.now)
  verdict: Verdict = if plan.steps.is_empty() {
    :unrouted
  } else {
    Verdict.of(plan, factory.on_floor(), peak)
  }

  Report {
    clock: clock_at(factory.now),
    verdict,
    peak,
    all_have_time_to_spare: plan.steps.all(step => plan.has_time_to_spare(step.booth)),
    poured: factory.poured,
    riding: factory.lanes.sum(lane => lane.riding.size),
    waiting: factory.waiting(),
    shipped: factory.shipped,
    swept: factory.swept,
    heaps: factory.lanes.map(lane => lane.waiting.size),
    starved: world.starved_booths(),
    samples: world.samples,
  }
}

// The sentence that explains the verdict.
pub fn Report.detail(self) -> Text {
  claim if @verdict is not :sloshing | :choked {
    not result.ends_with("time to spare.")
  } else if @all_have_time_to_spare {
    result.ends_with(", though every booth has time to spare.")
  } else {
    result.ends_with(", and a booth has no time to spare.")
  }

  // However calm the floor is, the student is told how many have had to wait, if any have.
  claim if @verdict == :calm {
    result.starts_with(
      if @peak == 0 { "No pencil has waited" } else { "No more than {@peak} pencil" }
    )
  }

  spare_time = if @all_have_time_to_spare {
    "though every booth has time to spare"
  } else {
    "and a booth has no time to spare"
  }

  match @verdict {
    :overloaded => "A booth is asked for more work than it has time for."
    :choked => "The floor is full, {spare_time}."
    :sloshing => "Up to {@peak.with_commas()} pencils have waited at once in the last four hours, {spare_time}."
    :calm if @peak == 0 => "No pencil has waited in the last four hours."
    :calm if @peak == 1 => "No more than 1 pencil has waited at once in the last four hours."
    :calm => "No more than {@peak} pencils have waited at once in the last four hours."
    :unrouted => "The cedar goes straight to the crate."
  }
}

fn clock_at(seconds: Int) -> Text {
  hours = seconds / seconds_per_hour
  "Day {hours / 24 + 1}, {(hours % 24).zero_pad(2)}:{(seconds / 600 % 6 * 10).zero_pad(2)}"
}
