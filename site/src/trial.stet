// Five days of a design, on a floor that nobody sees.
import json { Json }
import ./floor/design { Design }
import ./lessons { Lesson }
import ./report { Mood, many_pencils }
import ./rules/factory { Factory, floor_capacity }
import ./rules/plan { seconds_per_hour }
import ./world { barrow, empty_factory }

pub const days = 5
pub const hours_per_day = 24
pub const hours = days * hours_per_day
const seconds_per_day = hours_per_day * seconds_per_hour

pub type Count = Int where 0 <= it <= floor_capacity
pub type Shift = Int where 0 <= it <= seconds_per_day

// `peaks` has the most pencils that waited at once in each hour, and `shipped` has each day's
// count. `quickest` is the seconds of the route's belts and steps. The rest are of the last day
// alone: the seconds that its shipped pencils took in all, the most that were on the floor, and the
// seconds that each booth worked.
pub data Figures {
  peaks: [Count; hours],
  shipped: [Size; days],
  quickest: Size,
  journeys: Size,
  fullest: Count,
  worked: List<Shift>,
}

pub data Trial { number: Size, lesson: Lesson, design: Design, figures: Figures }
  where figures.worked.size == design.plan.booths.size

pub Trial is Json

// ## Running one

// A trial that's under way. It has a factory of its own, which nothing else can reach.
pub type Run { factory: Factory, pub readonly figures: Figures }

pub fn Run.new(design: Design) -> Run {
  var factory = empty_factory(design)
  factory.tip(barrow)
  figures = Figures {
    peaks: [0; hours],
    shipped: [0; days],
    quickest: factory.travel.sum() + design.plan.steps.sum(step => Int(step.work)),
    journeys: 0,
    fullest: 0,
    worked: List.filled(design.plan.booths.size, 0),
  }

  Run { factory, figures }
}

// Call this once for each of a trial's hours.
pub fn Run.pass_hour(edit self) {
  for _ in 0..seconds_per_hour { @tick() }
}

fn Run.tick(edit self) {
  (hour, day) = (@factory.now / seconds_per_hour, @factory.now / seconds_per_day)
  (shipped, journeys) = (@factory.shipped, @factory.journeys)
  @factory.tick()
  @figures.peaks[hour] = max(@figures.peaks[hour], @factory.waiting())
  @figures.shipped[day] += @factory.shipped - shipped
  if day < days - 1 { return }

  @figures.journeys += @factory.journeys - journeys
  @figures.fullest = max(@figures.fullest, @factory.on_floor())
  for booth in 0..@figures.worked.size {
    if not @factory.is_free(booth) { @figures.worked[booth] += 1 }
  }
}

// ## Reading its figures

// Days are counted from 0.
pub fn Figures.most_waiting(self, day: Size) -> Int {
  @peaks[day * hours_per_day..(day + 1) * hours_per_day].max() else panic("a day has hours")
}

// The mean time from the hopper to the crate, or none if nothing was shipped on the last day.
pub fn Figures.mean_minutes(self) -> Int? {
  pencils = @shipped[days - 1]
  if pencils == 0 { none } else { nearest(@journeys, 60 * pencils) }
}

pub fn Figures.quickest_minutes(self) -> Int { nearest(@quickest, 60) }

// A half goes up.
fn nearest(amount: Size, unit: Int) -> Int { (amount + unit / 2) / unit }

// It's rounded up, as a load is.
pub fn Figures.worked_percent(self, booth: Size) -> Int {
  (@worked[booth] * 100).ceil_div(seconds_per_day)
}

pub fn Trial.verdict(self) -> Mood {
  plan = @design.plan
  if plan.steps.any(step => plan.is_overloaded(step.booth)) { return :overloaded }
  if @figures.fullest > floor_capacity - many_pencils { return :choked }
  if @figures.most_waiting(days - 1) < many_pencils { :calm } else { :sloshing }
}

// The top of a scale that all of these trials can be charted on. It's a round number.
pub fn chart_top(trials: [Trial]) -> Int {
  most = trials.map(trial => trial.figures.peaks.max() else 0).max() else 0
  max(most.ceil_div(250), 1) * 250
}
