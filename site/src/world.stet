// A factory that's running on a floor, in the viewer's time.
import ./floor/design { Design }
import ./floor/router
import ./floor/stains { Stains }
import ./floor/track { Track }
import ./lessons { Lesson }
import ./motion { Motion }
import ./rules/factory { Factory }
import ./rules/hunger { Hunger }
import ./rules/plan { seconds_per_hour }
import ./samples { Samples }
import ./tally { Tally }

// At the usual speed, an hour in the factory takes ten of the viewer's seconds.
pub const seconds_per_second = 360.0

// A barrow of cedar has this many pencils.
pub const barrow = 300

// There's a track for each of the factory's lanes. `spare` is the part of the factory's next second
// that has already gone by.
pub type World {
  pub readonly design: Design,
  pub readonly tracks: List<Track>,
  pub readonly factory: Factory,
  hunger: Hunger,
  pub readonly motion: Motion,
  pub readonly stains: Stains = Stains(),
  pub readonly samples: Samples = Samples(),
  pub readonly tally: Tally = Tally(),
  pub readonly spare: F64 = 0.0,
}
  // The factory runs the very plan that's drawn.
  claim @factory.plan == @design.plan
  // No more are waiting than were counted at the end of this second, whatever has changed since.
  claim @factory.lanes.sum(lane => lane.waiting.size) <= @tally.at(@factory.now)

pub fn World.new(design: Design) -> World {
  tracks = tracks_for(design)
  factory = factory_on(design, tracks)
  World { design, tracks, factory, hunger: Hunger(factory), motion: Motion(factory) }
}

// A lesson as it opens, some hours after a barrow of cedar upset it.
pub fn World.of(lesson: Lesson) -> World { World.opening(lesson, lesson.design()) }

// The same, with the student's own design in place of the lesson's.
pub fn World.opening(lesson: Lesson, design: Design) -> World {
  var world = World(design)
  if lesson.head_start > 0 { world.tip_barrow() }
  for _ in 0..lesson.head_start * 10 { world.advance(F64(seconds_per_hour) / 10.0) }
  world
}

// The factory that a new world has, for running with nothing drawn.
pub fn empty_factory(design: Design) -> Factory { factory_on(design, tracks_for(design)) }

fn factory_on(design: Design, tracks: [Track]) -> Factory {
  Factory(design.plan, tracks.map(it => it.travel_seconds()))
}

pub fn tracks_for(design: Design) -> List<Track> { router.route(design).map(cells => Track(cells)) }

// The factory goes on running, with whichever of its pencils suit the new design. That has to be
// one edit away from the last, forward or back.
pub fn World.redesign(edit self, design: Design) {
  claim @design == design and identical(@stains, old @stains) and @tally == old @tally

  // It's the same factory, which loses no pencil that suits the new route.
  claim @factory.now == old @factory.now and @factory.tipped == old @factory.tipped
  claim @factory.poured == old @factory.poured and @factory.shipped == old @factory.shipped
  claim every step, lane in old @factory.lanes {
    if step < @factory.lanes.size and lane.history == @factory.recipe[..step] {
      @factory.lanes[step] == lane
    }
  }

  is_moved = not design.is_laid_out_as(@design)
  if is_moved { @tracks = tracks_for(design) }
  formerly = design.booths_in(@design)
  @factory.replan(design.plan, @tracks.map(it => it.travel_seconds()), formerly)
  @hunger.renumber(formerly)
  if is_moved { @motion = Motion(@factory) }
  @design = design
}

pub fn World.mop(edit self) { @stains = Stains() }

pub fn World.tip_barrow(edit self) { @factory.tip(barrow) }

// `seconds` are the factory's.
pub fn World.advance(edit self, seconds: F64) {
  claim @is_wet_where_starved() and @stains.remembers(old @stains)
  claim @design == old @design and @factory.swept == old @factory.swept

  // Nothing is done to the factory but to run it, as in a trial.
  claim @factory == (old @factory).after(@factory.now - old @factory.now)

  // A second's count stands for four hours.
  claim every second in @factory.now - 4 * 3600 + 1..=old @factory.now {
    @tally.at(second) == (old @tally).at(second)
  }

  @spare += seconds
  while @spare >= 1.0 {
    @tick()
    @spare -= 1.0
  }

  @motion.follow(@factory, F32(seconds))

  // A booth may have been moved, or the floor mopped, with no whole second since.
  @soak_floor(0)
}

fn World.tick(edit self) {
  claim @is_wet_where_starved()
  claim @factory.now == old @factory.now + 1 and @tally.at(@factory.now) == @factory.waiting()

  @factory.tick()
  @hunger.watch(@factory)
  @samples.watch(@factory)
  @tally.record(@factory.now, @factory.waiting())
  @soak_floor(1)
}

fn World.soak_floor(edit self, seconds: F32) {
  @stains.soak(@starved_booths().map(booth => @design.footprint(:booth(booth)).body()), seconds)
}

spec fn World.is_wet_where_starved(self) -> Bool {
  every booth in @starved_booths() { @stains.is_wet_at(@design.footprint(:booth(booth)).body()) }
}

pub fn World.starved_booths(self) -> List<Size> { @hunger.starved_booths(@factory) }
