// What one second has to do to the pencils, for the claims of `Factory.tick`. Nothing here is run,
// and none of it calls the code that it checks.
import ./choice { Pick, is_favorite }
import ./factory { Factory, Job }
import ./lane { Pencil }
import ./preference { Time }

// How things stand once the belts have run, and before any booth has chosen.
pub spec data Offer { heaps: [[Pencil]], belts: [[Pencil]], jobs: [Job] }

pub spec fn offer_at(before: Factory, now: Time) -> Offer {
  steps = range_list(0, before.lanes.size)
  Offer {
    heaps: steps.map(step => before.lanes[step].heap_at(now, before.travel[step])),
    belts: steps.map(step => before.lanes[step].belt_at(now, before.travel[step])),
    jobs: before.jobs,
  }
}

// If a free booth has begun this step, its favorite has gone from the heap to the next belt.
// Nothing else has happened to either.
pub spec fn Offer.is_answered(self, after: Factory, step: Size) -> Bool {
  booth = after.plan.steps[step].booth
  job = after.jobs[booth]
  if @jobs[booth].ends_at <= after.now < job.ends_at and job.step == step {
    any place in 0..@heaps[step].size {
      is_favorite(after.plan, @heaps, booth, Pick { step, place })
        and @has_moved(after, step, place)
    }
  } else {
    @is_untouched(after, step)
  }
}

// It's the same pencil, and it leaves when the step's work is done. Only paint counts as a coat.
pub spec fn Offer.has_moved(self, after: Factory, step: Size, place: Size) -> Bool {
  (visit, heap) = (after.plan.steps[step], @heaps[step])
  done_at = after.jobs[visit.booth].ends_at
  is_painted = after.plan.booths[visit.booth].kind == :paint
  treated = Pencil {
    serial: heap[place].serial,
    history: after.lanes[step + 1].history,
    poured_at: heap[place].poured_at,
    coated_at: if is_painted { done_at } else { heap[place].coated_at },
    since: done_at,
  }

  done_at == after.now + visit.work
    and after.lanes[step].waiting == heap[..place] + heap[place + 1..]
    and is_permutation(after.lanes[step + 1].riding, @belts[step + 1] + [treated])
}

// The seconds since these pencils left the hopper, added up.
pub spec fn ages(pencils: [Pencil], now: Time) -> Int { pencils.sum(it => now - it.poured_at) }

pub spec fn Offer.is_untouched(self, after: Factory, step: Size) -> Bool {
  after.lanes[step].waiting == @heaps[step] and after.lanes[step + 1].riding == @belts[step + 1]
}

// The seconds of cleaning that a booth has yet to have, a second later.
pub spec fn cleaning_left(before: Factory, booth: Int) -> Int {
  if (before.now + 1) % 3600 == 0 { return 60 * before.plan.booths[booth].cleaning }
  seconds = before.to_clean[booth]
  if before.jobs[booth].ends_at > before.now { seconds } else { max(seconds - 1, 0) }
}
