// Which pencil a free booth takes.
import ./lane { Lane }
import ./plan { Plan }
import ./preference { Candidate }

// A waiting pencil: the step that it's waiting for, and its place in that step's heap.
pub data Pick { step: Size, place: Size }

// Returns the waiting pencil that the booth ranks highest, or none if it has nothing to do. A tie
// goes to the earlier step, and then to the longer wait.
pub fn choose(plan: Plan, lanes: [Lane], booth: Size) -> Pick? {
  proved require lanes.size > plan.steps.size
  claim (result is none) == has_nothing_waiting(plan, lanes, booth)
  claim if result is some(pick) { is_favorite(plan, lanes, booth, pick) }

  var best: Pick? = none, best_rank = 0
  for step in 0..plan.steps.size {
    invariant if best is some(pick) {
      is_waiting_at(plan, lanes, booth, pick)
        and best_rank == rank_of(plan, lanes[pick.step], pick.step, pick.place)
    }

    invariant every seen in 0..step {
      if plan.steps[seen].booth == booth and not lanes[seen].waiting.is_empty() {
        best is not none and has_none_above(plan, lanes[seen], seen, best_rank)
      }
    }

    if plan.steps[step].booth != booth or lanes[step].waiting.is_empty() { continue }
    place = favorite_place(plan, lanes[step], step)
    rank = rank_of(plan, lanes[step], step, place)
    if best is none or rank > best_rank { (best, best_rank) = (Pick { step, place }, rank) }
  }

  best
}

fn favorite_place(plan: Plan, lane: Lane, step: Size) -> Size {
  proved require step < plan.steps.size and not lane.waiting.is_empty()
  claim result < lane.waiting.size
  claim has_none_above(plan, lane, step, rank_of(plan, lane, step, result))

  var best = 0, best_rank = rank_of(plan, lane, step, 0)
  for place in 1..lane.waiting.size {
    invariant 0 <= best < lane.waiting.size and best_rank == rank_of(plan, lane, step, best)

    // The prover can find this by itself, but it's why the loop is right: the best so far is
    // unbeaten.
    invariant every seen in 0..place { rank_of(plan, lane, step, seen) <= best_rank }

    rank = rank_of(plan, lane, step, place)
    if rank > best_rank { (best, best_rank) = (place, rank) }
  }

  best
}

fn rank_of(plan: Plan, lane: Lane, step: Size, place: Size) -> Int {
  (visit, pencil) = (plan.steps[step], lane.waiting[place])
  plan.booths[visit.booth].preference.rank(Candidate {
    steps_done: pencil.history.size,
    coated_at: pencil.coated_at,
    waiting_since: pencil.since,
    heap_size: lane.waiting.size,
    work: visit.work,
    turn: visit.turn,
  })
}

pub spec fn has_nothing_waiting(plan: Plan, lanes: [Lane], booth: Int) -> Bool {
  every step in 0..plan.steps.size {
    if plan.steps[step].booth == booth { lanes[step].waiting.is_empty() }
  }
}

// The pick is waiting at this booth, and no pencil that's waiting there outranks it.
pub spec fn is_favorite(plan: Plan, lanes: [Lane], booth: Int, pick: Pick) -> Bool {
  is_waiting_at(plan, lanes, booth, pick) and every step in 0..plan.steps.size {
    if plan.steps[step].booth == booth {
      has_none_above(
        plan,
        lanes[step],
        step,
        rank_of(plan, lanes[pick.step], pick.step, pick.place),
      )
    }
  }
}

spec fn is_waiting_at(plan: Plan, lanes: [Lane], booth: Int, pick: Pick) -> Bool {
  pick.step < plan.steps.size
    and plan.steps[pick.step].booth == booth
    and pick.place < lanes[pick.step].waiting.size
}

spec fn has_none_above(plan: Plan, lane: Lane, step: Size, rank: Int) -> Bool {
  every place in 0..lane.waiting.size { rank_of(plan, lane, step, place) <= rank }
}
