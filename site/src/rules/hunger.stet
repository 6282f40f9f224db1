// Which booths are starved. Every booth with time to spare has idle moments, and a starved one may
// still get a scrap of work, so this goes by how its last several minutes were spent.
import ./factory { Factory }

// An idle second adds one to a booth's hunger.
const starving = 240
const most_hunger = 360

pub type Hunger { levels: List<Int> }

pub fn Hunger.new(factory: Factory) -> Hunger {
  Hunger { levels: List.filled(factory.jobs.size, 0) }
}

// Each booth keeps its own hunger when others come and go. `formerly` is as for `Factory.replan`.
pub fn Hunger.renumber(edit self, formerly: [Size?]) {
  @levels = formerly.map(former => if former is some(booth) { @levels[booth] } else { 0 })
}

// Call this after each of the factory's seconds.
pub fn Hunger.watch(edit self, factory: Factory) {
  for booth in 0..@levels.size {
    change = if factory.is_free(booth) { 1 } else { -relief(factory.plan.load_percent(booth)) }
    @levels[booth] = (@levels[booth] + change).clamp(0, most_hunger)
  }
}

// What a second of work takes away. It's just enough that hunger only builds up while a booth gets
// under a third or so of its load, so one that has little to do isn't starved by that alone.
fn relief(load_percent: Int) -> Int { 300 / load_percent.clamp(1, 100) - 1 }

// A booth that no pencil needs is just resting.
pub fn Hunger.starved_booths(self, factory: Factory) -> List<Size> {
  var starved = List<Size>()
  for booth, level in @levels {
    if level >= starving and factory.is_needed(booth) { starved.push(booth) }
  }

  starved
}
