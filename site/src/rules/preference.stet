// How a booth decides which of its waiting pencils goes first.

pub table Preference | title: Str {
  nearest_finished   | "Nearest to finished first"
  barest             | "Barest first"
  newest_coat        | "Newest coat first"
  longest_wait       | "Longest wait first"
  biggest_heap       | "Biggest heap first"
  quickest_job       | "Quickest job first"
  slowest_job        | "Slowest job first"
  own_order          | "My own order"
}

// A second on the factory's clock, counted from when it opened.
pub type Time = Int where 0 <= it

// All that a booth knows about one waiting pencil. `coated_at` is 0 for bare cedar, and `turn` is
// the place that the student has given to this step, where the lowest goes first.
pub data Candidate {
  steps_done: Size,
  coated_at: Time,
  waiting_since: Time,
  heap_size: Size,
  work: Size,
  turn: Size,
}

// The higher a pencil's rank, the sooner it goes.
pub fn Preference.rank(self, pencil: Candidate) -> Int {
  match self {
    :nearest_finished => pencil.steps_done
    :barest => -pencil.steps_done
    :newest_coat => pencil.coated_at
    :longest_wait => -pencil.waiting_since
    :biggest_heap => pencil.heap_size
    :quickest_job => -pencil.work
    :slowest_job => pencil.work
    :own_order => -pencil.turn
  }
}

// Each preference means what its title says.
pub proof fn ranks_as_titled(preference: Preference, a: Candidate, b: Candidate) {
  claim (preference.rank(a) > preference.rank(b)) == match preference {
    :nearest_finished => a.steps_done > b.steps_done
    :barest => a.steps_done < b.steps_done
    :newest_coat => a.coated_at > b.coated_at
    :longest_wait => a.waiting_since < b.waiting_since
    :biggest_heap => a.heap_size > b.heap_size
    :quickest_job => a.work < b.work
    :slowest_job => a.work > b.work
    :own_order => a.turn < b.turn
  }
}
