// The factory at work, a second at a time. Other modules can only change it through these methods,
// so its rules hold whatever the page does.
import ./choice { Pick }
import ./lane { Lane, Pencil, Travel }
import ./plan { Plan, Treatment, has_no_coat_twice, seconds_per_hour }
import ./preference { Time }
import ./second { Offer }

// The hopper holds back while there are this many pencils on the floor.
pub const floor_capacity = 5000

// The last piece of work that a booth took.
pub data Job { step: Size = 0, ends_at: Time }

// There's a lane for each step, and a last one that leads to the crate. `travel` is how many
// seconds each lane's belt takes. `tipped` is the cedar that's in the hopper, on top of the steady
// pour, and `trickle` is how much of that pour's next pencil has come, in 3600ths. `journeys` adds
// up the seconds that each shipped pencil took, from the hopper to the crate. `to_clean` has the
// seconds of this hour's cleaning that each booth has yet to have.
pub type Factory {
  pub readonly plan: Plan,
  pub readonly recipe: List<Treatment>,
  pub readonly lanes: List<Lane>,
  pub readonly travel: List<Travel>,
  pub readonly jobs: List<Job>,
  pub readonly to_clean: List<Size>,
  pub readonly now: Time = 0,
  pub readonly poured: Size = 0,
  pub readonly shipped: Size = 0,
  pub readonly journeys: Int = 0,
  pub readonly swept: Size = 0,
  pub readonly tipped: Size = 0,
  trickle: Size = 0,
}
  claim @lanes.size == @plan.steps.size + 1 and @travel.size == @lanes.size
  claim @jobs.size == @plan.booths.size and @to_clean.size == @jobs.size
  // A booth is only busy while it has a pencil in hand.
  claim every job in @jobs { job.ends_at <= @now or has_pencil(@lanes, job) }
  // A cleaning is over long before the next hour strikes, even if it has to wait for a pencil.
  claim every job in @jobs { job.ends_at <= @now + 40 }
  claim every booth, seconds in @to_clean {
    seconds == 0 or max(@jobs[booth].ends_at - @now, 0) + seconds + @now % 3600 <= 40 + 30 * 60
  }
  // The count of pencils always balances.
  claim @poured == @shipped + @swept + pencils_in(@lanes)
  claim pencils_in(@lanes) <= floor_capacity
  // No pencil skips a step: each has had just the steps before its own, in their order.
  claim @plan.is_followed_by(@recipe)
  claim every step in 0..@lanes.size { @lanes[step].history == @recipe[..step] }
  // No booth is working on the cedar that's on the first belt.
  claim every pencil in @lanes[0].riding { pencil.since <= @now }
  // Each heap is in the order that its pencils came, so the one ahead has waited no less.
  claim every lane in @lanes { lane.has_queued_by(@now) }
  // Whatever is done to the factory, it ships no more than had been through every step.
  claim every method {
    @shipped - old @shipped <= old @lanes[@plan.steps.size].count()
  }

pub fn Factory.new(plan: Plan, travel: [Travel]) -> Factory {
  require travel.size == plan.steps.size + 1
  claim result.plan == plan and result.travel == travel
  claim result.poured == 0 and result.tipped == 0 and result.now == 0
  claim every seconds in result.to_clean { seconds == 0 }

  recipe = plan.recipe()
  lanes = List.filled_by(travel.size, step => Lane(recipe[..step]))
  jobs = List.filled(plan.booths.size, Job { ends_at: 0 })
  Factory { plan, recipe, lanes, travel, jobs, to_clean: List.filled(plan.booths.size, 0) }
}

spec fn pencils_in(lanes: [Lane]) -> Int { lanes.sum(lane => lane.riding.size + lane.waiting.size) }

spec fn has_pencil(lanes: [Lane], job: Job) -> Bool {
  job.step + 1 < lanes.size
    and any pencil in lanes[job.step + 1].riding { pencil.since == job.ends_at }
}

pub fn Factory.on_floor(self) -> Int {
  claim result == pencils_in(@lanes)

  @lanes.sum(lane => lane.count())
}

pub fn Factory.waiting(self) -> Int { @lanes.sum(lane => lane.waiting.size) }

// Whether it has no pencil in hand. It may be being cleaned.
pub fn Factory.is_free(self, booth: Size) -> Bool { @jobs[booth].ends_at <= @now }

pub fn Factory.is_being_cleaned(self, booth: Size) -> Bool {
  @to_clean[booth] > 0 and @is_free(booth)
}

// Whether any pencil on the floor has yet to visit a booth.
pub fn Factory.is_needed(self, booth: Size) -> Bool {
  claim result == any visit, step in @plan.steps {
    step.booth == booth and any reached in 0..=visit { @lanes[reached].count() > 0 }
  }

  last_visit = @plan.steps.find_last_where(step => step.booth == booth) else return false
  @lanes[..=last_visit].any(lane => lane.count() > 0)
}

// Changes the plan while the factory runs. A pencil carries on if its history is how the new recipe
// begins. Any other would have to skip a step or repeat one, so it's swept off the floor.
// `formerly` has the number that each of the plan's booths had until now, or none if it's new.
pub fn Factory.replan(edit self, plan: Plan, travel: [Travel], formerly: [Size?]) {
  require travel.size == plan.steps.size + 1 and formerly.size == plan.booths.size
  claim @plan == plan and @poured == old @poured and @shipped == old @shipped
  claim @travel == travel and @tipped == old @tipped and @trickle == old @trickle
  claim every step, lane in old @lanes {
    if step < @lanes.size and lane.history == @recipe[..step] { @lanes[step] == lane }
  }

  // No other pencil is left on the floor.
  claim every step, lane in @lanes { lane.count() == 0 or (old @lanes).get(step) == lane }
  claim @lanes.sum(lane => lane.waiting.size) <= old @lanes.sum(lane => lane.waiting.size)

  // A booth carries on with its job if its pencil is still on the floor. Any other is free.
  claim @now == old @now and every booth, former in formerly {
    if former is some(was) and has_pencil(@lanes, (old @jobs)[was]) {
      @jobs[booth] == (old @jobs)[was]
    } else {
      @is_free(booth)
    }
  }

  // No change cuts a cleaning short, or makes it longer. A new booth waits for the next hour.
  claim every booth, former in formerly {
    if former is some(was) {
      @to_clean[booth] == (old @to_clean)[was]
        and if (old self).is_being_cleaned(was) { @is_being_cleaned(booth) }
    } else {
      @to_clean[booth] == 0
    }
  }

  recipe = plan.recipe()
  kept = shared_steps(@recipe, recipe) + 1
  swept = @swept + @lanes[kept..].sum(lane => lane.count())
  var lanes: List<Lane> = @lanes[..kept]
  for step in kept..travel.size { lanes.push(Lane(recipe[..step])) }

  jobs = formerly.map(former => @job_left_to(former, kept))
  to_clean = formerly.map(former => if former is some(booth) { @to_clean[booth] } else { 0 })
  self = Factory { ..self, plan, recipe, lanes, travel, jobs, to_clean, swept }
}

// How many steps two recipes have in common before they first differ.
fn shared_steps(a: [Treatment], b: [Treatment]) -> Size {
  claim result <= min(a.size, b.size)
  claim every steps in 0..=min(a.size, b.size) { (a[..steps] == b[..steps]) == (steps <= result) }

  var shared = 0
  while shared < min(a.size, b.size) and a[shared] == b[shared] { shared += 1 }
  shared
}

// A pencil in hand is already in the lane after its step, so the job ends if that lane is swept.
fn Factory.job_left_to(self, booth: Size?, lanes_kept: Size) -> Job {
  job = @jobs[booth else return Job { ends_at: 0 }]
  if job.step + 1 < lanes_kept { job } else { Job { ..job, ends_at: min(job.ends_at, @now) } }
}

// Adds a load of cedar to the hopper, which lets it out a pencil a second.
pub fn Factory.tip(edit self, pencils: Size) {
  claim identical(self, Factory { ..old self, tipped: @tipped })
    and @tipped == old @tipped + pencils

  @tipped += pencils
}

// Runs the factory for one second.
pub fn Factory.tick(edit self) {
  claim @swept == old @swept and @now == old @now + 1
  claim @plan == old @plan and @travel == old @travel

  // A booth that begins a step takes its favorite. No other pencil leaves a step's heap.
  claim every step in 0..@plan.steps.size {
    second.offer_at(old self, @now).is_answered(self, step)
  }

  // As the hour strikes, a booth is due all of its minutes. They count once it has no pencil in
  // hand.
  claim every booth, seconds in @to_clean { seconds == second.cleaning_left(old self, booth) }

  // It takes no pencil until they're up, and no striking of the hour cuts them short.
  claim every booth, job in old @jobs { @to_clean[booth] == 0 or @jobs[booth] == job }
  claim every seconds in old @to_clean { seconds == 0 or @now % 3600 != 0 }

  // Once a cleaning has begun, the booth has no pencil in hand until its last second is over.
  claim every booth, seconds in old @to_clean {
    if (old self).is_being_cleaned(booth) {
      @to_clean[booth] == seconds - 1 and (seconds == 1 or @jobs[booth].ends_at < @now)
    }
  }

  // No booth is left idle while a pencil waits for it, unless it's being cleaned.
  claim every booth in 0..@jobs.size { @has_no_slack(booth) }

  // No booth takes a pencil before it has finished the last.
  claim every booth, job in old @jobs { job.ends_at <= @now or @jobs[booth] == job }

  // A booth only turns busy by beginning a step of its own.
  claim every booth, job in old @jobs { @jobs[booth] == job or @is_at_own_step(booth) }

  // Just the pencils that have come off the last belt are shipped.
  claim @shipped == old @shipped + second.offer_at(old self, @now).heaps[@plan.steps.size].size
  claim @lanes[@plan.steps.size].waiting.is_empty()
  claim @journeys
    == old @journeys + second.ages(second.offer_at(old self, @now).heaps[@plan.steps.size], @now)

  // Until the floor fills, all of the steady pour reaches it, and none is made up.
  claim if old @trickle < 3600 {
    (@poured + @tipped) * 3600 + @trickle
      == old ((@poured + @tipped) * 3600 + @trickle) + @plan.pour_rate
  }

  // The hopper lets out one bare pencil if it owes one and there's room, and otherwise none.
  claim @has_poured_since(old self)
  claim @lanes[0].riding == second.offer_at(old self, @now).belts[0] + @cedar_since(old self)

  @advance_clock()
  spec offer = second.offer_at(old self, @now)
  @pour()
  @run_belts()
  prove @shipped == old @shipped + offer.heaps[@plan.steps.size].size
  prove every step in 0..@plan.steps.size { offer.is_untouched(self, step) }
  for booth in 0..@jobs.size {
    invariant @lanes[0].riding == offer.belts[0] + @cedar_since(old self)
    invariant @lanes[@plan.steps.size].waiting.is_empty()
    invariant every earlier in 0..booth { @has_no_slack(earlier) }
    invariant every other, job in old @jobs { @jobs[other] == job or @is_at_own_step(other) }
    invariant every other, job in old @jobs {
      if other >= booth or job.ends_at > @now or @to_clean[other] > 0 { @jobs[other] == job }
    }

    invariant every step in 0..@plan.steps.size {
      if @plan.steps[step].booth < booth { offer.is_answered(self, step) }
    }

    invariant every step in 0..@plan.steps.size {
      if @plan.steps[step].booth >= booth { offer.is_untouched(self, step) }
    }

    @offer_work(booth, proof_only(offer))
  }
}

// The factory once it has been left alone for this many seconds.
pub spec fn Factory.after(self, seconds: Int) -> Factory {
  if seconds <= 0 { self } else { @after(seconds - 1).a_second_on() }
}

pub fn Factory.a_second_on(take self) -> Factory {
  @tick()
  self
}

spec fn Factory.has_no_slack(self, booth: Size) -> Bool {
  if @is_free(booth) and @to_clean[booth] == 0 { choice.has_nothing_waiting(@plan, @lanes, booth) }
}

spec fn Factory.is_at_own_step(self, booth: Size) -> Bool {
  job = @jobs[booth]
  job.ends_at > @now and job.step < @plan.steps.size and @plan.steps[job.step].booth == booth
}

// The steady pour goes before a barrow's cedar, and waits while one of its pencils is held back.
spec fn Factory.has_poured_since(self, before: Factory) -> Bool {
  trickle = before.trickle + if before.trickle < 3600 { Int(@plan.pour_rate) } else { 0 }
  is_let_out = (trickle >= 3600 or before.tipped > 0) and pencils_in(before.lanes) < 5000
  (@poured, @trickle, @tipped)
    == if not is_let_out {
      (before.poured, trickle, before.tipped)
    } else if trickle >= 3600 {
      (before.poured + 1, trickle - 3600, before.tipped)
    } else {
      (before.poured + 1, trickle, before.tipped - 1)
    }
}

spec fn Factory.cedar_since(self, before: Factory) -> [Pencil] {
  if @poured == before.poured { return [] }
  [Pencil { serial: before.poured, history: [], poured_at: @now, coated_at: 0, since: @now }]
}

// A second of cleaning only counts once the booth has put down its pencil.
fn Factory.advance_clock(edit self) {
  claim @now == old @now + 1
  claim every booth, seconds in @to_clean { seconds == second.cleaning_left(old self, booth) }

  for booth in 0..@to_clean.size {
    if @is_being_cleaned(booth) { @to_clean[booth] -= 1 }
  }

  @now += 1
  if @now % seconds_per_hour == 0 { @to_clean = @plan.booths.map(booth => booth.cleaning * 60) }
}

fn Factory.pour(edit self) {
  claim @has_poured_since(old self)
  claim @lanes[0].riding == old @lanes[0].riding + @cedar_since(old self)
  claim every step in 0..@lanes.size {
    @lanes[step].heap_at(@now, @travel[step]) == (old @lanes)[step].heap_at(@now, @travel[step])
  }

  claim every step in 1..@lanes.size { @lanes[step] == (old @lanes)[step] }

  if @trickle < seconds_per_hour { @trickle += @plan.pour_rate }
  is_due = @trickle >= seconds_per_hour
  if (not is_due and @tipped == 0) or @on_floor() >= floor_capacity { return }

  if is_due { @trickle -= seconds_per_hour } else { @tipped -= 1 }
  @lanes[0].board(Pencil { serial: @poured, poured_at: @now, since: @now })
  @poured += 1
}

fn Factory.run_belts(edit self) {
  spec last = old @plan.steps.size
  claim every step, lane in old @lanes { @lanes[step].riding == lane.belt_at(@now, @travel[step]) }
  claim every step in 0..last {
    @lanes[step].waiting == (old @lanes)[step].heap_at(@now, @travel[step])
  }

  claim @shipped == old @shipped + (old @lanes)[last].heap_at(@now, @travel[last]).size
  claim @lanes[last].waiting.is_empty()
  claim @journeys
    == old @journeys + second.ages((old @lanes)[last].heap_at(@now, @travel[last]), @now)

  // A pencil that has a step still to come is never shipped.
  claim every step in 0..@plan.steps.size { @lanes[step].count() == (old @lanes)[step].count() }

  for step in 0..@lanes.size { @lanes[step].unload(@now, @travel[step]) }
  @journeys += @lanes[@plan.steps.size].waiting.sum(pencil => @now - pencil.poured_at)
  @shipped += @lanes[@plan.steps.size].clear_heap()
}

// A free booth takes the waiting pencil that its preference ranks highest, once it's clean.
fn Factory.offer_work(edit self, booth: Size, offer: ProofOnly<Offer>) {
  proved require booth < @jobs.size
  proved require offer.heaps.size == @lanes.size
    and offer.belts.size == @lanes.size
    and offer.jobs.size == @jobs.size
  proved require offer.jobs[booth] == @jobs[booth]
  proved require every step, visit in @plan.steps {
    if visit.booth == booth { offer.is_untouched(self, step) }
  }

  claim every step, visit in @plan.steps {
    if visit.booth == booth { offer.is_answered(self, step) }
  }

  claim every step, visit in @plan.steps {
    if visit.booth != booth {
      @lanes[step].waiting == (old @lanes)[step].waiting
        and @lanes[step + 1].riding == (old @lanes)[step + 1].riding
    }
  }

  claim @lanes[0].riding == (old @lanes)[0].riding
  claim every other, job in old @jobs { other == booth or @jobs[other] == job }
  claim @lanes[@plan.steps.size].waiting == (old @lanes)[@plan.steps.size].waiting
  claim @jobs[booth] == (old @jobs)[booth] or @is_at_own_step(booth)
  claim @has_no_slack(booth)
  claim if not old @is_free(booth) or old @to_clean[booth] > 0 { identical(self, old self) }

  if not @is_free(booth) or @is_being_cleaned(booth) { return }
  if choice.choose(@plan, @lanes, booth) is some(pick) {
    // No other booth has touched these heaps, so the pick is the favorite of those first offered.
    prove choice.is_favorite(@plan, offer.heaps, booth, pick)
    @start_job(booth, pick)
    prove offer.has_moved(self, pick.step, pick.place)
  }
}

// The pencil goes straight onto the next belt, where it stays put until the work is done.
fn Factory.start_job(edit self, booth: Size, pick: Pick) {
  proved require booth < @jobs.size and @is_free(booth) and @to_clean[booth] == 0
  proved require choice.is_favorite(@plan, choice.heaps_in(@lanes), booth, pick)
  spec heap = old @lanes[pick.step].waiting
  claim @lanes[pick.step].waiting == heap[..pick.place] + heap[pick.place + 1..]
  claim @jobs[booth].ends_at == @now + @plan.steps[pick.step].work

  ends_at = @now + @plan.steps[pick.step].work
  var pencil = @lanes[pick.step].pull(pick.place)
  pencil.treat(@recipe[pick.step], ends_at)
  @lanes[pick.step + 1].board(pencil)
  @jobs[booth] = Job { step: pick.step, ends_at }
}

// No pencil on the floor, wherever it is, has had the same coat twice.
pub proof fn no_coat_is_repeated(factory: Factory, step: Size, pencil: Pencil) {
  require step < factory.lanes.size
  require factory.lanes[step].riding.has(pencil) or factory.lanes[step].waiting.has(pencil)
  claim has_no_coat_twice(pencil.history)
}
