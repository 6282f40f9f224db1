// The factories that a student can start from.
import ./floor/design { Design }
import ./floor/grid { place }
import ./rules/plan { Booth, Plan, Step, Work }

// A lesson opens with `head_start` hours already run, so that its belts are full.
pub table Lesson | title: Str    | head_start: Int {
  seven_coats    | "Seven coats" | 14
}

pub fn Lesson.design(self) -> Design {
  match self {
    :seven_coats => seven_coats()
  }
}

// Each visit is a booth and its seconds of work.
fn plan_of(booths: [Booth], visits: [(Size, Work)]) -> Plan {
  steps = List.filled_by(visits.size, k => Step { booth: visits[k].0, work: visits[k].1, turn: k })
  Plan { booths, steps, pour_rate: 100 }
}

// Seven laps of sanding, painting and drying, which spiral in to the crate. Each booth has one slow
// visit.
fn seven_coats() -> Design {
  booths = [
    Booth { kind: :sander, preference: :barest },
    Booth { kind: :paint, preference: :nearest_finished },
    Booth { kind: :dryer, preference: :newest_coat },
  ]

  visits =
    List.filled_by(21, step => (Size(step % 3), Work(if step is 12 | 14 | 19 { 26 } else { 1 })))
  Design {
    plan: plan_of(booths, visits),
    places: [place(15, 8), place(37, 8), place(26, 24, :west)],
    hopper: place(3, 5),
    crate: place(26, 16),
  }
}
