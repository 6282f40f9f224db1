// The factory changes in jumps, hundreds of times a second. These figures follow it smoothly, for
// the picture's sake, and have no effect on it.
import shading { exp, mix }
import ./rules/factory { Factory }

// `activity` is the share of its booth's recent time that each step has had. `heads` is the slot
// that each booth's head is over, or how far it has got between two. `heaps` lags behind each
// heap's size, and the pencils in between are shown tumbling on or off.
pub type Motion {
  pub readonly activity: List<F32>,
  pub readonly heads: List<F32>,
  pub readonly heaps: List<F32>,
}

pub fn Motion.new(factory: Factory) -> Motion {
  Motion {
    activity: List.filled(factory.plan.steps.size, 0),
    heads: List.filled(factory.plan.booths.size, 0),
    heaps: factory.lanes.map(lane => F32(lane.waiting.size)),
  }
}

// `seconds` are the factory's.
pub fn Motion.follow(edit self, factory: Factory, seconds: F32) {
  for step, visit in factory.plan.steps {
    is_active = not factory.is_free(visit.booth) and factory.jobs[visit.booth].step == step
    @activity[step] = ease(@activity[step], if is_active { 1 } else { 0 }, seconds / 70)
    @heaps[step] = ease(@heaps[step], F32(factory.lanes[step].waiting.size), seconds / 120)
  }

  for booth, job in factory.jobs {
    if factory.plan.visits(booth).find(job.step) is some(slot) {
      @heads[booth] = ease(@heads[booth], F32(slot), seconds / 40)
    }
  }
}

fn ease(from: F32, to: F32, time: F32) -> F32 { mix(to, from, exp(-time)) }
