// What a student decides: the booths, the order in which a pencil visits them, and how fast the
// cedar is poured.
import ./preference { Preference }

pub const seconds_per_hour = 3600
pub const most_coats = 7
pub const most_work = 40
pub const most_pour_rate = 160
pub const most_cleaning = 30

// The seconds that a booth spends on one pencil.
pub type Work = Int where 1 <= it <= most_work

// Pencils an hour.
pub type PourRate = Int where 0 <= it <= most_pour_rate

// Minutes an hour.
pub type Cleaning = Int where 0 <= it <= most_cleaning

pub table Kind | title: Str {
  paint        | "Paint booth"
  dryer        | "Dryer"
  sander       | "Sander"
}

// Coats are numbered from 1.
pub type Treatment = coat(Int) | drying | sanding

pub data Booth { kind: Kind, preference: Preference = :nearest_finished, cleaning: Cleaning = 0 }

// One visit to a booth. `turn` is its place in that booth's own order.
pub data Step { booth: Size, work: Work, turn: Size = 0 }

pub data Plan { booths: List<Booth>, steps: List<Step>, pour_rate: PourRate }
  where steps.all(step => step.booth < booths.size)

// What's done to a pencil at each step.
pub fn Plan.recipe(self) -> List<Treatment> {
  claim @is_followed_by(result)
  claim coats_in(result) == @steps.count(step => @booths[step.booth].kind == :paint)

  var recipe = List<Treatment>()
  for step in @steps {
    recipe.push(match @booths[step.booth].kind {
      :paint => :coat(coats_in(recipe) + 1)
      :dryer => :drying
      :sander => :sanding
    })
  }

  recipe
}

pub spec fn Plan.is_followed_by(self, recipe: [Treatment]) -> Bool {
  recipe.size == @steps.size and has_no_coat_twice(recipe) and every i, step in @steps {
    match @booths[step.booth].kind {
      :paint => recipe[i] == :coat(coats_in(recipe[..i]) + 1)
      :dryer => recipe[i] == :drying
      :sander => recipe[i] == :sanding
    }
  }
}

pub fn coats_in(treatments: [Treatment]) -> Size {
  claim result == treatments.count(done => done is not :drying | :sanding)

  treatments.count(done => done is :coat(_))
}

pub spec fn has_no_coat_twice(treatments: [Treatment]) -> Bool {
  every later in 0..treatments.size {
    every earlier in 0..later {
      if treatments[later] is :coat(_) { treatments[earlier] != treatments[later] }
    }
  }
}

// The steps that take place at a booth, in the order that a pencil comes to them.
pub fn Plan.visits(self, booth: Size) -> List<Size> {
  claim result.size == @visit_count(booth)

  var visits = List<Size>()
  for index, step in @steps {
    if step.booth == booth { visits.push(index) }
  }

  visits
}

// A booth's steps, in its own order if it has one, and otherwise in the route's.
pub fn Plan.listed_visits(self, booth: Size) -> List<Size> {
  var steps = @visits(booth)
  if @booths[booth].preference == :own_order { steps.sort_by(step => @steps[step].turn) }
  steps
}

// The same plan, with each step's turn put at its place in its booth's list.
pub fn Plan.as_shown(self) -> Plan {
  var plan = copy self
  for booth in 0..@booths.size {
    for turn, step in @listed_visits(booth) { plan.steps[step].turn = turn }
  }

  plan
}

pub spec fn Plan.visit_count(self, booth: Int) -> Int { @steps.count(step => step.booth == booth) }

// The seconds of work that an hour's cedar asks of a booth.
pub fn Plan.demand(self, booth: Size) -> Int {
  @pour_rate * @steps.sum(step => if step.booth == booth { Int(step.work) } else { 0 })
}

// The seconds of each hour that cleaning leaves a booth for work.
pub fn Plan.time_for_work(self, booth: Size) -> Int {
  seconds_per_hour - @booths[booth].cleaning * 60
}

// The claims go by these two, so that a slip in the two above can't change them too.
pub spec fn Plan.work_in_an_hour(self, booth: Int) -> Int {
  @steps.filter(step => step.booth == booth).sum(step => Int(step.work)) * @pour_rate
}

pub spec fn Plan.work_and_cleaning(self, booth: Int) -> Int {
  @work_in_an_hour(booth) + 60 * @booths[booth].cleaning
}

// Whether a booth is asked for more work than it has time for.
pub fn Plan.is_overloaded(self, booth: Size) -> Bool {
  claim result == (@work_and_cleaning(booth) > 3600)

  @demand(booth) > @time_for_work(booth)
}

// A booth that's asked for exactly all of its time has none to spare, though it isn't overloaded.
pub fn Plan.has_time_to_spare(self, booth: Size) -> Bool {
  claim result == (@work_and_cleaning(booth) < 3600)

  @demand(booth) < @time_for_work(booth)
}

// A share of the time that cleaning leaves. It's rounded up, so that it's over 100 for just the
// booths that are overloaded.
pub fn Plan.load_percent(self, booth: Size) -> Int {
  spec time = 3600 - 60 * @booths[booth].cleaning
  claim (result > 100) == @is_overloaded(booth)
  claim (result - 1) * time < 100 * @work_in_an_hour(booth) <= result * time

  (@demand(booth) * 100).ceil_div(@time_for_work(booth))
}
