// Five days of a design, on a floor that nobody sees.
import json { Json }
import ./floor/design { Design }
import ./lessons { Lesson }
import ./rules/factory { Factory, floor_capacity }
import ./rules/plan { seconds_per_hour }
import ./scale
import ./verdict { Verdict }
import ./world { World, barrow, empty_factory }

pub const days = 5
pub const hours_per_day = 24
pub const hours = days * hours_per_day
const seconds_per_day = hours_per_day * seconds_per_hour

pub type Count = Int where 0 <= it <= floor_capacity
pub type Shift = Int where 0 <= it <= seconds_per_day

// `peaks` has the most pencils that waited at once in each hour, and `shipped` has each day's
// count. `quickest` is the seconds of the route's belts and steps. The rest are of the last day
// alone: the seconds that its shipped pencils took in all, the most that were on the floor, and the
// seconds that each booth worked.
pub data Figures {
  peaks: [Count; hours],
  shipped: [Size; days],
  quickest: Size,
  journeys: Size,
  fullest: Count,
  worked: List<Shift>,
}

pub data Trial { number: Size, lesson: Lesson, design: Design, figures: Figures }
  where figures.worked.size == design.plan.booths.size

pub Trial is Json

pub fn Trial.is_of(self, lesson: Lesson, design: Design) -> Bool {
  claim if result {
    @lesson == lesson
      and @design.plan.booths == design.plan.booths
      and @design.plan.pour_rate == design.plan.pour_rate
  }

  claim if @lesson == lesson and @design == design { result }

  @lesson == lesson and @design.looks_like(design)
}

// ## Running one

// A trial that's under way. It has a factory of its own, which nothing else can reach. `start` is
// that factory as it began, and the claims go by what it would be at each second.
pub type Run { start: ProofOnly<Factory>, factory: Factory, pub readonly figures: Figures }
  claim @factory == @at(@factory.now) and @figures.worked.size == @factory.plan.booths.size
  claim @factory.now <= 120 * 3600
  // Each figure takes in every second so far, and no other.
  claim every second in 1..=@factory.now {
    @at(second).waiting() <= @figures.peaks[(second - 1) / 3600]
  }
  claim every hour, peak in @figures.peaks {
    peak == 0 or any second in hour * 3600 + 1..=@so_far((hour + 1) * 3600) {
      @at(second).waiting() == peak
    }
  }
  claim every day, shipped in @figures.shipped {
    shipped == @at(@so_far((day + 1) * 86_400)).shipped - @at(@so_far(day * 86_400)).shipped
  }
  claim @figures.journeys == @factory.journeys - @at(@so_far(96 * 3600)).journeys
  claim every second in 96 * 3600 + 1..=@factory.now { @at(second).on_floor() <= @figures.fullest }
  claim @figures.fullest == 0
    or any second in 96 * 3600 + 1..=@factory.now { @at(second).on_floor() == @figures.fullest }
  claim every booth, worked in @figures.worked {
    worked == range_list(96 * 3600 + 1, @factory.now + 1).count(second => @was_busy(booth, second))
  }

spec fn Run.at(self, second: Int) -> Factory { @start.after(second) }

spec fn Run.was_busy(self, booth: Int, second: Int) -> Bool {
  (@at(second).jobs.get(booth)?.ends_at else 0) > second
}

spec fn Run.so_far(self, second: Int) -> Int { min(second, @factory.now) }

pub fn Run.new(design: Design) -> Run {
  claim result.factory.now == 0 and identical(result.start, floor_with_barrow(design))
  claim result.figures.quickest
    == result.start.travel.sum() + design.plan.steps.sum(step => Int(step.work))

  var factory = empty_factory(design)
  factory.tip(barrow)
  figures = Figures {
    peaks: [0; hours],
    shipped: [0; days],
    quickest: factory.travel.sum() + design.plan.steps.sum(step => Int(step.work)),
    journeys: 0,
    fullest: 0,
    worked: List.filled(design.plan.booths.size, 0),
  }

  Run { start: proof_only(factory), factory, figures }
}

// How the floor itself would begin. Only the claim above uses this.
fn floor_with_barrow(design: Design) -> Factory {
  var world = World(design)
  world.tip_barrow()
  world.factory
}

// Call this once for each of a trial's hours.
pub fn Run.pass_hour(edit self) {
  claim @factory.now == old @factory.now + 3600 and identical(@start, old @start)
  claim @figures.quickest == old @figures.quickest

  for _ in 0..seconds_per_hour { @tick() }
}

fn Run.tick(edit self) {
  (hour, day) = (@factory.now / seconds_per_hour, @factory.now / seconds_per_day)
  (shipped, journeys) = (@factory.shipped, @factory.journeys)
  @factory.tick()
  @figures.peaks[hour] = max(@figures.peaks[hour], @factory.waiting())

  // If that's a new peak, this is the second that had it.
  prove hour * 3600 < @factory.now <= (hour + 1) * 3600
  prove @start.after(@factory.now).waiting() == @factory.waiting()

  @figures.shipped[day] += @factory.shipped - shipped
  if day < days - 1 { return }

  @figures.journeys += @factory.journeys - journeys
  @figures.fullest = max(@figures.fullest, @factory.on_floor())
  for booth in 0..@figures.worked.size {
    invariant every other, worked in @figures.worked {
      worked
        == (old @figures).worked[other]
          + if other < booth and not @factory.is_free(other) { 1 } else { 0 }
    }

    if not @factory.is_free(booth) { @figures.worked[booth] += 1 }
  }
}

// ## Reading its figures

// Days are counted from 0.
pub fn Figures.most_waiting(self, day: Size) -> Int {
  claim every hour in day * 24..day * 24 + 24 { @peaks[hour] <= result }
  claim any hour in day * 24..day * 24 + 24 { @peaks[hour] == result }

  @peaks[day * hours_per_day..(day + 1) * hours_per_day].max() else panic("a day has hours")
}

// The mean time from the hopper to the crate, or none if nothing was shipped on the last day.
pub fn Figures.mean_minutes(self) -> Int? {
  claim (result is none) == (@shipped[4] == 0)
  claim if result is some(minutes) {
    (minutes * 60 - 30) * @shipped[4] <= @journeys < (minutes * 60 + 30) * @shipped[4]
  }

  pencils = @shipped[days - 1]
  if pencils == 0 { none } else { nearest(@journeys, 60 * pencils) }
}

pub fn Figures.quickest_minutes(self) -> Int {
  claim result * 60 - 30 <= @quickest < result * 60 + 30

  nearest(@quickest, 60)
}

// A half goes up.
fn nearest(amount: Size, unit: Int) -> Int { (amount + unit / 2) / unit }

// It's rounded up, as a load is.
pub fn Figures.worked_percent(self, booth: Size) -> Int {
  claim (result - 1) * 864 < @worked[booth] <= result * 864

  (@worked[booth] * 100).ceil_div(seconds_per_day)
}

pub fn Trial.verdict(self) -> Verdict {
  spec is_overloaded = any booth in 0..@design.plan.booths.size {
    @design.plan.work_and_cleaning(booth) > 3600
  }

  claim result
    == if is_overloaded {
      :overloaded
    } else if @figures.fullest > 4850 {
      :choked
    } else if any hour in 96..120 { @figures.peaks[hour] >= 150 } {
      :sloshing
    } else {
      :calm
    }

  Verdict.of(@design.plan, @figures.fullest, @figures.most_waiting(days - 1))
}

// The top of a scale that all of these trials can be charted on. It's a round number.
pub fn chart_top(trials: [Trial]) -> Int {
  claim result > 0 and every trial in trials {
    every peak in trial.figures.peaks { peak <= result }
  }

  scale.top_for(trials.map(trial => trial.figures.peaks.max() else 0).max() else 0)
}
