// Which pencil a free booth takes.
import ./lane { Lane, Pencil }
import ./plan { Plan }
import ./preference { Candidate }

// A waiting pencil: the step that it's waiting for, and its place in that step's heap.
pub data Pick { step: Size, place: Size }

// Returns the waiting pencil that the booth ranks highest, or none if it has nothing to do. A tie
// goes to the earlier step, and then to the longer wait.
pub fn choose(plan: Plan, lanes: [Lane], booth: Size) -> Pick? {
  proved require lanes.size > plan.steps.size
  claim (result is none) == has_nothing_waiting(plan, lanes, booth)
  claim if result is some(pick) { is_favorite(plan, heaps_in(lanes), booth, pick) }

  var best: Pick? = none, best_rank = 0
  for step in 0..plan.steps.size {
    invariant if best is some(pick) {
      is_waiting_at(plan, heaps_in(lanes), booth, pick)
        and pick.step < step
        and best_rank == rank_of(plan, lanes[pick.step], pick.step, pick.place)
        and has_all_below(plan, lanes[pick.step], pick.step, pick.place, best_rank)
        and every seen in 0..pick.step {
          if plan.steps[seen].booth == booth {
            has_all_below(plan, lanes[seen], seen, lanes[seen].waiting.size, best_rank)
          }
        }
    }

    invariant every seen in 0..step {
      if plan.steps[seen].booth == booth and not lanes[seen].waiting.is_empty() {
        best is not none and has_none_above(plan, lanes[seen], seen, best_rank)
      }
    }

    if plan.steps[step].booth != booth or lanes[step].waiting.is_empty() { continue }
    place = favorite_place(plan, lanes[step], step)
    rank = rank_of(plan, lanes[step], step, place)
    if best is none or rank > best_rank { (best, best_rank) = (Pick { step, place }, rank) }
  }

  best
}

fn favorite_place(plan: Plan, lane: Lane, step: Size) -> Size {
  proved require step < plan.steps.size and not lane.waiting.is_empty()
  claim result < lane.waiting.size
  claim has_none_above(plan, lane, step, rank_of(plan, lane, step, result))
  claim has_all_below(plan, lane, step, result, rank_of(plan, lane, step, result))

  var best = 0, best_rank = rank_of(plan, lane, step, 0)
  for place in 1..lane.waiting.size {
    invariant 0 <= best < lane.waiting.size and best_rank == rank_of(plan, lane, step, best)

    // The prover can find this by itself, but it's why the loop is right: the best so far is
    // unbeaten.
    invariant every seen in 0..place { rank_of(plan, lane, step, seen) <= best_rank }

    rank = rank_of(plan, lane, step, place)
    if rank > best_rank { (best, best_rank) = (place, rank) }
  }

  best
}

fn rank_of(plan: Plan, lane: Lane, step: Size, place: Size) -> Int {
  (visit, pencil) = (plan.steps[step], lane.waiting[place])
  plan.booths[visit.booth].preference.rank(Candidate {
    steps_done: pencil.history.size,
    coated_at: pencil.coated_at,
    waiting_since: pencil.since,
    heap_size: lane.waiting.size,
    work: visit.work,
    turn: visit.turn,
  })
}

spec fn has_none_above(plan: Plan, lane: Lane, step: Size, rank: Int) -> Bool {
  every place in 0..lane.waiting.size { rank_of(plan, lane, step, place) <= rank }
}

spec fn has_all_below(plan: Plan, lane: Lane, step: Size, count: Size, rank: Int) -> Bool {
  every place in 0..count { rank_of(plan, lane, step, place) < rank }
}

// ## What the right choice is
// These use no ranks, so that a slip in `rank_of` can't change them too.

pub spec fn heaps_in(lanes: [Lane]) -> [[Pencil]] { lanes.map(lane => lane.waiting) }

pub spec fn has_nothing_waiting(plan: Plan, lanes: [Lane], booth: Int) -> Bool {
  every step in 0..plan.steps.size {
    if plan.steps[step].booth == booth { lanes[step].waiting.is_empty() }
  }
}

// The pick is waiting at this booth, which prefers no other pencil that's waiting there. Of those
// that it likes as well, none is at an earlier step, or ahead in the same heap.
pub spec fn is_favorite(plan: Plan, heaps: [[Pencil]], booth: Int, pick: Pick) -> Bool {
  is_waiting_at(plan, heaps, booth, pick) and every step in 0..plan.steps.size {
    every place in 0..heaps[step].size {
      if plan.steps[step].booth == booth {
        rival = Pick { step, place }
        if step < pick.step or (step == pick.step and place < pick.place) {
          is_preferred(plan, heaps, pick, rival)
        } else {
          not is_preferred(plan, heaps, rival, pick)
        }
      }
    }
  }
}

spec fn is_waiting_at(plan: Plan, heaps: [[Pencil]], booth: Int, pick: Pick) -> Bool {
  pick.step < plan.steps.size
    and plan.steps[pick.step].booth == booth
    and pick.place < heaps[pick.step].size
}

// Whether the booth that two pencils are waiting for would rather take the first.
spec fn is_preferred(plan: Plan, heaps: [[Pencil]], a: Pick, b: Pick) -> Bool {
  (first, second) = (heaps[a.step][a.place], heaps[b.step][b.place])
  match plan.booths[plan.steps[a.step].booth].preference {
    :nearest_finished => first.history.size > second.history.size
    :barest => first.history.size < second.history.size
    :newest_coat => first.coated_at > second.coated_at
    :longest_wait => first.since < second.since
    :biggest_heap => heaps[a.step].size > heaps[b.step].size
    :quickest_job => plan.steps[a.step].work < plan.steps[b.step].work
    :slowest_job => plan.steps[a.step].work > plan.steps[b.step].work
    :own_order => plan.steps[a.step].turn < plan.steps[b.step].turn
  }
}
