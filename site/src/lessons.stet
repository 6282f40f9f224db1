// The factories that a student can start from.
import ./floor/design { Design }
import ./floor/grid { place }
import ./rules/plan { Booth, Plan, Step, Work }
import ./rules/preference { Preference }

// A lesson opens with `head_start` hours already run, so that its belts are full.
pub table Lesson | title: Str       | head_start: Int {
  seven_coats    | "Seven coats"    | 12
  there_and_back | "There and back" | 6
  fair_shares    | "Fair shares"    | 8
  big_jobs_first | "Big jobs first" | 8
  too_much_work  | "Too much work"  | 4
  empty_floor    | "Empty floor"    | 0
}

pub fn Lesson.label(self) -> Text { "{Int(self) + 1}. {@title}" }

pub table blurb(lesson: Lesson) -> Str {
  :seven_coats    => "Sand, paint and dry, seven times over. Every booth has time to spare, and still the heaps keep growing. Click a booth and change who goes first. Can you calm the floor?"
  :there_and_back => "Two booths are enough to choke a factory. Each favors its slow job, and starves the other while it does it. One change of preference cures them."
  :fair_shares    => "Every booth takes the pencil that has waited longest. What could be fairer? Even so, the pencils bunch into waves, and the waves feed themselves."
  :big_jobs_first => "Five booths share seven coats, and each gets its slowest job out of the way first. How few of them need to change their minds?"
  :too_much_work  => "No preference can save a booth that's asked for more hours than there are. Drag one of the belts that feed the striped booth onto the spare one."
  :empty_floor    => "Choose Draw belts, and sweep from booth to booth in the order that a pencil should visit them. Then slow a few steps down, and see what you can choke."
}

pub fn Lesson.design(self) -> Design {
  match self {
    :seven_coats => seven_coats()
    :there_and_back => there_and_back()
    :fair_shares => fair_shares()
    :big_jobs_first => big_jobs_first()
    :too_much_work => too_much_work()
    :empty_floor => empty_floor()
  }
}

// `route` has each step's booth, and `work` has its seconds.
fn plan_of(booths: [Booth], route: [Size], work: [Work]) -> Plan {
  steps = List.filled_by(route.size, k => Step { booth: route[k], work: work[k], turn: k })
  Plan { booths, steps, pour_rate: 100 }
}

fn sander(preference: Preference) -> Booth { Booth { kind: :sander, preference } }
fn painter(preference: Preference) -> Booth { Booth { kind: :paint, preference } }
fn dryer(preference: Preference) -> Booth { Booth { kind: :dryer, preference } }

// Seven laps, which spiral in to the crate.
fn seven_coats() -> Design {
  Design {
    plan: plan_of(
      [sander(:nearest_finished), painter(:newest_coat), dryer(:barest)],
      [0, 1, 2, 0, 1, 2, 0, 1, 2, 0, 1, 2, 0, 1, 2, 0, 1, 2, 0, 1, 2],
      [1, 1, 23, 1, 26, 1, 1, 1, 1, 1, 1, 1, 1, 1, 1, 13, 1, 1, 13, 1, 1],
    ),
    places: [place(15, 8), place(37, 8), place(26, 24, :west)],
    hopper: place(3, 5),
    crate: place(26, 16),
  }
}

// This is Lu and Kumar's line, from 1991. Its two slow steps can hardly ever run at once, so they
// behave as one booth, which is overloaded.
fn there_and_back() -> Design {
  Design {
    plan: plan_of([painter(:nearest_finished), dryer(:barest)], [0, 1, 1, 0], [2, 22, 2, 22]),
    places: [place(21, 10), place(30, 22, :west)],
    hopper: place(5, 10),
    crate: place(46, 11),
  }
}

// This follows Bramson's line, from 1994, where first come, first served is unstable.
fn fair_shares() -> Design {
  Design {
    plan: plan_of(
      [sander(:longest_wait), painter(:longest_wait), dryer(:longest_wait)],
      [0, 1, 2, 1, 2, 1, 2, 0],
      [1, 15, 1, 15, 31, 1, 1, 31],
    ),
    places: [place(14, 8), place(34, 9), place(30, 23, :west)],
    hopper: place(3, 8),
    crate: place(21, 15, :south),
  }
}

fn big_jobs_first() -> Design {
  Design {
    plan: plan_of(
      [
        painter(:slowest_job), dryer(:slowest_job), painter(:slowest_job), dryer(:slowest_job),
        sander(:slowest_job),
      ],
      [0, 1, 2, 3, 0, 1, 2, 3, 4, 0, 1, 2, 3, 4, 0, 1],
      [1, 1, 15, 1, 1, 13, 1, 14, 1, 29, 1, 15, 14, 32, 1, 13],
    ),
    places: [
      place(17, 7), place(35, 7), place(38, 24, :west), place(21, 24, :west), place(14, 16, :north),
    ],
    hopper: place(3, 6),
    crate: place(28, 16, :west),
  }
}

fn too_much_work() -> Design {
  Design {
    plan: plan_of(
      [
        painter(:nearest_finished), dryer(:nearest_finished), sander(:nearest_finished),
        painter(:nearest_finished),
      ],
      [2, 0, 1, 0, 1, 0, 1, 0, 1],
      [20, 11, 6, 11, 6, 11, 6, 11, 6],
    ),
    places: [place(28, 8), place(28, 24, :west), place(12, 7), place(14, 18, :north)],
    hopper: place(3, 7),
    crate: place(29, 16),
  }
}

fn empty_floor() -> Design {
  Design {
    plan: plan_of(
      [painter(:newest_coat), dryer(:nearest_finished), sander(:nearest_finished)],
      [],
      [],
    ),
    places: [place(20, 8), place(36, 16, :south), place(20, 23, :west)],
    hopper: place(4, 8),
    crate: place(5, 23, :west),
  }
}
