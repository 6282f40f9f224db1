// Which booths are starved. Every booth with time to spare has idle moments, and a starved one may
// still get a scrap of work, so this goes by how its last several minutes were spent.
import ./factory { Factory }
import ./plan { Plan }

// An idle second usually adds this much to a booth's hunger, so it starves in four minutes.
const usual_pace = 30
const seconds_to_starve = 240
const starving = seconds_to_starve * usual_pace
const most_hunger = 360 * usual_pace

// `needed_for` has the seconds on end that some pencil has needed each booth.
pub type Hunger { levels: List<Size>, needed_for: List<Size> }
  claim @needed_for.size == @levels.size

pub fn Hunger.new(factory: Factory) -> Hunger {
  claim every seconds in result.needed_for { seconds == 0 }

  zeros = List<Size>.filled(factory.jobs.size, 0)
  Hunger { levels: zeros, needed_for: zeros }
}

// Each booth keeps its own hunger when others come and go. `formerly` is as for `Factory.replan`.
pub fn Hunger.renumber(edit self, formerly: [Size?]) {
  claim every booth, former in formerly {
    @needed_for[booth] == if former is some(was) { (old @needed_for)[was] } else { 0 }
  }

  @levels = formerly.map(former => if former is some(booth) { @levels[booth] } else { 0 })
  @needed_for = formerly.map(former => if former is some(booth) { @needed_for[booth] } else { 0 })
}

// Call this after each of the factory's seconds. Those that a booth is cleaned for don't count,
// and nor do those that it rests for, with no pencil needing it.
pub fn Hunger.watch(edit self, factory: Factory) {
  // Time when no pencil needs a booth never counts toward starving it.
  claim every booth, level in old @levels { factory.is_needed(booth) or @levels[booth] <= level }
  claim every booth, seconds in old @needed_for {
    @needed_for[booth] == if factory.is_needed(booth) { seconds + 1 } else { 0 }
  }

  pace = pace_of(factory)
  for booth in 0..@levels.size {
    is_needed = factory.is_needed(booth)
    @needed_for[booth] = if is_needed { @needed_for[booth] + 1 } else { 0 }
    is_resting = factory.is_free(booth) and not is_needed
    if is_resting or factory.is_being_cleaned(booth) { continue }
    change = if factory.is_free(booth) { 1 } else { -relief(factory.plan, booth) }
    @levels[booth] = (@levels[booth] + change * pace).clamp(0, most_hunger)
  }
}

// A slow pour leaves many minutes between pencils. So a booth then starves only in the time that
// two of them take to come, or sooner if pencils are held up in heaps.
fn pace_of(factory: Factory) -> Int {
  rate = factory.plan.pour_rate
  if rate == 0 { usual_pace } else { min(rate + factory.waiting(), usual_pace) }
}

// How many idle seconds a second of work makes up for. It's just enough that hunger only builds up
// while a booth gets under a third or so of its load, so one that has little to do isn't starved by
// that alone.
fn relief(plan: Plan, booth: Size) -> Int {
  time = plan.time_for_work(booth)
  3 * time / plan.demand(booth).clamp(1, time) - 1
}

// Only a booth that has been needed all along can be starved. One that's being cleaned couldn't
// take any pencils.
pub fn Hunger.starved_booths(self, factory: Factory) -> List<Size> {
  claim every booth in result { not factory.is_being_cleaned(booth) }
  claim every booth in result { factory.is_needed(booth) and @needed_for[booth] >= 4 * 60 }

  var starved = List<Size>()
  for booth, level in @levels {
    if level < starving or @needed_for[booth] < seconds_to_starve { continue }
    if factory.is_needed(booth) and not factory.is_being_cleaned(booth) { starved.push(booth) }
  }

  starved
}
