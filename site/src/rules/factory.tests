import ./plan { Booth, Cleaning, Kind, PourRate, Step, Work }
import ./preference { Preference }

// Lu and Kumar's line, which goes to a paint booth, twice to a dryer, and back. At 100 pencils an
// hour, each booth has work for five sixths of its time. "There and back" has the same route, with
// other times.
pub fn lu_kumar_line(painter: Preference, dryer: Preference, pour_rate: PourRate = 100) -> Plan {
  Plan {
    booths: [
      Booth { kind: :paint, preference: painter },
      Booth { kind: :dryer, preference: dryer },
    ],
    steps: [
      Step { booth: 0, work: 4 },
      Step { booth: 1, work: 26 },
      Step { booth: 1, work: 4 },
      Step { booth: 0, work: 26 },
    ],
    pour_rate,
  }
}

fn open(plan: Plan) -> Factory { Factory(plan, List.filled(plan.steps.size + 1, 10)) }

fn run(edit factory: Factory, seconds: Int) {
  for _ in 0..seconds { factory.tick() }
}

test "one pencil takes as long as its belts and its work, and has each step in turn" {
  var factory = open(lu_kumar_line(:barest, :barest, pour_rate: 0))
  factory.tip(1)
  run(edit factory, 110)
  expect factory.lanes[4].riding.map(pencil => pencil.history)
    == [[:coat(1), :drying, :drying, :coat(2)]]
  expect factory.shipped == 0

  // It was poured in the first second, rode five belts of 10 seconds, and had 60 seconds of work.
  run(edit factory, 1)
  expect (factory.poured, factory.shipped, factory.on_floor()) == (1, 1, 0)
}

test "a pencil's journey counts its waits in heaps, but not its wait in the hopper" {
  var factory = open(Plan {
    booths: [Booth { kind: :paint }],
    steps: [Step { booth: 0, work: 5 }],
    pour_rate: 0,
  })

  factory.tip(3)
  run(edit factory, 35)

  // They leave the hopper a second apart, so the second waits for 4 seconds and the third for 8.
  expect (factory.shipped, factory.journeys) == (2, 25 + 29)
  run(edit factory, 1)
  expect (factory.shipped, factory.journeys) == (3, 25 + 29 + 33)
}

test "the hopper pours at the planned rate" (rate: PourRate) {
  var factory = open(lu_kumar_line(:barest, :barest, rate))
  run(edit factory, seconds_per_hour)
  expect factory.poured == rate
}

test "a line chokes though both booths have time to spare, and other preferences clear it" {
  var choked = open(lu_kumar_line(:nearest_finished, :barest))
  var calm = open(lu_kumar_line(:nearest_finished, :nearest_finished))
  choked.tip(20)
  calm.tip(20)
  run(edit choked, 20 * seconds_per_hour)
  run(edit calm, 20 * seconds_per_hour)
  expect not choked.plan.is_overloaded(0) and not choked.plan.is_overloaded(1)
  expect choked.on_floor() > 300
  expect calm.on_floor() < 6
}

test "the hopper holds back when the floor is full" {
  var factory = open(lu_kumar_line(:barest, :barest))
  factory.tip(9000)
  run(edit factory, 6000)
  expect factory.on_floor() == 5000 and factory.tipped > 3000
}

test "a route with no steps ships bare cedar" {
  var factory = open(Plan { booths: [], steps: [], pour_rate: 60 })
  run(edit factory, 610)
  expect factory.shipped == 10
}

fn busy_factory() -> Factory {
  var factory = open(lu_kumar_line(:barest, :barest))
  factory.tip(200)
  run(edit factory, 1500)
  factory
}

fn Factory.counts(self) -> List<Int> { @lanes.map(lane => lane.count()) }

test "moving a step to another booth of the same kind sweeps nothing" {
  var factory = busy_factory()
  (before, plan) = (factory.counts(), factory.plan)
  booths = plan.booths + [Booth { kind: :paint }]
  steps = plan.steps[..3] + [Step { booth: 2, work: 26 }]
  factory.replan(Plan { booths, steps, pour_rate: 100 }, [10, 10, 10, 10, 10], [0, 1, none])
  expect factory.counts() == before and factory.swept == 0
}

test "removing a step sweeps the pencils that have had it, and no others" {
  var factory = busy_factory()
  (before, plan) = (factory.counts(), factory.plan)
  factory.replan(Plan { ..plan, steps: plan.steps[..1] + plan.steps[3..] }, [10, 10, 10], [0, 1])
  expect factory.counts() == [before[0], before[1], 0]
  expect factory.swept == before[2..].sum() > 0
}

type Event = run(u8) | tip(u8) | replan(List<(Preference, u8)>)

// Three booths, one of each kind, which are visited in any order.
fn plan_of(visits: [(Preference, u8)]) -> Plan {
  booths =
    List.filled_by(3, k => Booth { kind: Kind.all[k], preference: visits.get(k)?.0 else :barest })

  steps = visits.map(visit => Step { booth: visit.1 % 3, work: 1 + Int(visit.1) % 7 })
  Plan { booths, steps, pour_rate: 160 }
}

test "no pencil is in two places, whatever is done to the factory" (events: List<Event>) {
  var factory = open(lu_kumar_line(:newest_coat, :biggest_heap))
  for event in events {
    match event {
      :run(seconds) => run(edit factory, seconds)
      :tip(pencils) => factory.tip(pencils)
      :replan(visits) =>
        factory.replan(plan_of(visits), List.filled(visits.size + 1, 3), [0, 1, none])
    }
  }

  serials = factory.lanes.flat_map(lane => (lane.riding + lane.waiting).map(it => it.serial))
  expect Set.of(serials).size == factory.poured - factory.shipped - factory.swept
}

test "a pencil knows when it was last painted, and when it joined its heap" {
  var factory = open(lu_kumar_line(:barest, :barest, pour_rate: 0))
  factory.tip(2)
  run(edit factory, 65)

  // The first pencil was painted by 15 and dried by 51. It has waited since 61, as the dryer is
  // busy with the second.
  expect factory.lanes[2].waiting.map(it => (it.serial, it.coated_at, it.since)) == [(0, 15, 61)]
}

test "a pencil isn't held up by one that another booth is still working on" {
  booths: List<Booth> = [Booth { kind: :paint }, Booth { kind: :paint }]
  var factory = open(Plan { booths, steps: [Step { booth: 0, work: 40 }], pour_rate: 0 })
  factory.tip(2)
  run(edit factory, 12)

  // The first booth has pencil 0 until 51. The second paints pencil 1 by 14, and its belt takes 10.
  factory.replan(
    Plan { booths, steps: [Step { booth: 1, work: 1 }], pour_rate: 0 },
    [10, 10],
    [0, 1],
  )
  run(edit factory, 12)
  expect factory.shipped == 1
    and factory.lanes[1].riding.map(it => (it.serial, it.since)) == [(0, 51)]
}

// ## Cleaning

// One paint booth, which takes 40 seconds a pencil. It takes its first at this second, and 60 more
// are close behind.
fn painting_from(second: Int, cleaning: Cleaning) -> Factory {
  booths: List<Booth> = [Booth { kind: :paint, cleaning }]
  var factory = open(Plan { booths, steps: [Step { booth: 0, work: 40 }], pour_rate: 0 })
  run(edit factory, second - 11)
  factory.tip(61)
  run(edit factory, 11)
  factory
}

// The next second at which the first booth takes a pencil.
fn next_taken(edit factory: Factory) -> Int {
  job = copy factory.jobs[0]
  while factory.jobs[0] == job { factory.tick() }
  factory.now
}

test "a booth finishes its pencil, is cleaned for its full minutes, and then takes the next" {
  (taken, cleaned_from) = each((3560, 3600), (3561, 3601), (3599, 3639))
  minutes: Cleaning = each(1, 30)
  var factory = painting_from(taken, minutes)
  while not factory.is_being_cleaned(0) { factory.tick() }
  expect factory.now == cleaned_from
  expect next_taken(edit factory) == cleaned_from + minutes * 60 and not factory.is_being_cleaned(0)
}

test "a pencil that comes as the hour strikes waits for the cleaning" {
  var factory = painting_from(3600, 5)
  expect factory.is_being_cleaned(0) and next_taken(edit factory) == 3900
}

test "there's no cleaning as the factory opens" {
  var factory = painting_from(11, 30)
  expect next_taken(edit factory) == 51
}

test "a cleaning that's waiting for a pencil goes by the setting as its hour struck" {
  (at_strike, later, next) = each((5, 0, 3939), (5, 30, 3939), (0, 5, 3639))
  var factory = painting_from(3599, at_strike), plan = copy factory.plan
  run(edit factory, 1)
  plan.booths[0].cleaning = later
  factory.replan(plan, [10, 10], [0])
  expect next_taken(edit factory) == next and factory.swept == 0
}

test "a cleaning begins at once if the pencil in hand is swept up, and still has its full minutes" {
  var factory = painting_from(3599, 5)
  run(edit factory, 6)
  plan = copy factory.plan
  factory.replan(Plan { ..plan, steps: [] }, [10], [0])
  expect factory.swept == 1 and factory.is_being_cleaned(0)
  factory.replan(plan, [10, 10], [0])
  expect next_taken(edit factory) == 3905
}

// ## The longest routes

// Seven laps of a sander, a paint booth, a dryer and a second sander, which is the most steps that
// a route can have. Only the one slow step has a heap.
fn longest_route(slow_step: Size) -> Plan {
  kinds = [Kind.sander, :paint, :dryer, :sander]
  Plan {
    booths: kinds.map(kind => Booth { kind }),
    steps: List.filled_by(28, k => Step { booth: k % 4, work: if k == slow_step { 9 } else { 1 } }),
    pour_rate: 0,
  }
}

test "every pencil has all 28 steps before it's shipped, wherever it has to wait" {
  var factory = open(longest_route(slow_step: each(0..28))), finished = Set<Size>()
  factory.tip(5)
  for _ in 0..500 {
    factory.tick()
    for pencil in factory.lanes[28].riding { finished.add(pencil.serial) }
    expect factory.shipped == finished.size - factory.lanes[28].riding.size
  }

  expect factory.shipped == 5
}

// ## A plain model, written from README.md

// A pencil that has had `step` steps, and reaches the next heap or the crate at `due`.
data Token { serial: Int, step: Int = 0, painted_at: Int = 0, due: Int }

data Model {
  plan: Plan,
  travel: List<Travel>,
  free_at: List<Int>,
  tokens: List<Token> = [],
  now: Int = 0,
  poured: Int = 0,
  shipped: Int = 0,
}

fn Model.heap_size(self, step: Int) -> Int {
  @tokens.count(it => it.step == step and it.due <= @now)
}

// The pencil with the least goes first.
fn Model.reluctance(self, token: Token) -> Int {
  visit = @plan.steps[token.step]
  match @plan.booths[visit.booth].preference {
    :nearest_finished => @plan.steps.size - token.step
    :barest => token.step
    :newest_coat => @now - token.painted_at
    :longest_wait => token.due
    :biggest_heap => -@heap_size(token.step)
    :quickest_job => visit.work
    :slowest_job => -visit.work
    :own_order => visit.turn
  }
}

// The hopper lets out a pencil a second, until it has let out this many.
fn Model.tick(edit self, barrow: Int) {
  @now += 1
  if @poured < barrow {
    @tokens.push(Token { serial: @poured, due: @now + @travel[0] })
    @poured += 1
  }

  (last, now) = (@plan.steps.size, @now)
  @shipped += @heap_size(last)
  @tokens.retain(it => it.step < last or it.due > now)
  for booth in 0..@free_at.size {
    if now % 3600 == 0 {
      @free_at[booth] = max(@free_at[booth], now) + 60 * @plan.booths[booth].cleaning
    }

    if @free_at[booth] > now { continue }
    waiting = @tokens.filter(it => it.due <= now and @plan.steps[it.step].booth == booth)
    taken = waiting.min_by(it => (@reluctance(it), it.step, it.due)) else continue
    done_at = now + @plan.steps[taken.step].work
    @free_at[booth] = done_at
    @tokens.retain(it => it.serial != taken.serial)
    @tokens.push(Token {
      serial: taken.serial,
      step: taken.step + 1,
      painted_at: if @plan.booths[booth].kind == :paint { done_at } else { taken.painted_at },
      due: done_at + @travel[taken.step + 1],
    })
  }
}

// One step of a generated route, with the belt that leads away from it.
data Leg { booth: u8, work: Work, turn: u8, travel: u8 }

// Every booth gets the same preference, so that each is tried at all the steps of a long route.
test "the factory agrees with a plain model, second by second" (
  kinds: [Kind; 4],
  legs: [Leg; 28],
  steps_dropped: u8,
) {
  set_time_limit(2m)
  route = legs[..28 - Int(steps_dropped % 28)]
  preference = each(Preference.all)
  plan = Plan {
    booths: kinds.map(kind => Booth { kind, preference }),
    steps: route.map(leg => Step { booth: leg.booth % 4, work: 1 + leg.work % 3, turn: leg.turn }),
    pour_rate: 0,
  }

  expect_as_modeled(plan, route, idle_for: 0)
}

// The pencils are poured in the last minutes before the hour, so it strikes while they're about.
test "so does a factory whose booths are cleaned" (booths: [Booth; 4], legs: [Leg; 12], lead: u8) {
  set_time_limit(2m)
  steps = legs.map(leg => Step { booth: leg.booth % 4, work: leg.work, turn: leg.turn })
  expect_as_modeled(Plan { booths, steps, pour_rate: 0 }, legs, idle_for: 3600 - Int(lead))
}

fn expect_as_modeled(plan: Plan, route: [Leg], idle_for: Int) {
  var travel: List<Travel> = [3]
  for leg in route { travel.push(1 + Int(leg.travel % 9)) }
  var factory = Factory(plan, travel), model = Model { plan, travel, free_at: [0, 0, 0, 0] }
  run(edit factory, idle_for)
  for _ in 0..idle_for { model.tick(barrow: 0) }
  factory.tip(8)
  while model.shipped < 8 {
    factory.tick()
    model.tick(barrow: 8)
    expect factory.shipped == model.shipped
    for token in model.tokens {
      lane = factory.lanes[token.step]
      pencils = if token.due <= model.now { lane.waiting[..] } else { lane.riding[..] }
      expect pencils.any(it => it.serial == token.serial and it.coated_at == token.painted_at)
    }
  }
}
