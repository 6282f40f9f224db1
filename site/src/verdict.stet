// How a factory is doing, in a word. The strip gives this for the floor, and the notebook for a
// trial's last day.
import ./rules/factory { floor_capacity }
import ./rules/plan { Plan }

// A factory sloshes if this many pencils wait at once, and is choked if it has room for fewer.
const many_pencils = 150

// Only the floor can be `unrouted`, since a design with no route can't be tried.
pub table Verdict | title: Str {
  overloaded      | "Overloaded"
  choked          | "Choked"
  sloshing        | "Sloshing"
  calm            | "Calm"
  unrouted        | "No route"
}

// The first that fits a factory that has a route.
pub fn Verdict.of(plan: Plan, on_floor: Int, most_waiting: Int) -> Verdict {
  if plan.steps.any(step => plan.is_overloaded(step.booth)) { return :overloaded }
  if on_floor > floor_capacity - many_pencils { return :choked }
  if most_waiting < many_pencils { :calm } else { :sloshing }
}
