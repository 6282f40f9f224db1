// The trials that a student has kept.
import ./floor/design { Design }
import ./floor/edits { can_be_built, is_within_limits }
import ./lessons { Lesson }
import ./trial { Trial }

pub const most_trials = 20

pub table Refusal | reason: Str {
  no_route        | "Draw some belts first."
  full            | "The notebook is full. Remove a trial first."
}

// `left_out` has the keys of the saved trials that are damaged.
pub type Notebook { pub readonly trials: List<Trial>, pub readonly left_out: List<Text> }
  // The newest is first, and no two have the same number.
  claim every later in 0..@trials.size {
    every earlier in 0..later { @trials[earlier].number > @trials[later].number }
  }
  // Any of them can be put on the floor.
  claim every trial in @trials {
    is_within_limits(trial.design.plan) and trial.design.has_room()
  }

// A trial is saved under its number.
pub fn key_for(number: Size) -> Text { "{number}" }

// `saved` has the trials that could be read, and `unreadable` has the keys of the rest.
pub fn Notebook.new(saved: Map<Text, Trial>, unreadable: [Text]) -> Notebook {
  // Each saved trial is either listed or counted as left out, whatever has become of the others.
  claim every key, trial in saved {
    if is_sound(key, trial) { result.trials.has(trial) } else { result.left_out.has(key) }
  }

  claim result.trials.size + result.left_out.size == saved.size + unreadable.size
  claim every trial in result.trials { saved.get(key_for(trial.number)) == trial }

  var trials = List<Trial>(), left_out: List<Text> = unreadable
  for key, trial in saved {
    invariant every kept in trials {
      not _rest.has(key_for(kept.number)) and saved.get(key_for(kept.number)) == kept
    }

    invariant every later in 0..trials.size {
      every earlier in 0..later { trials[earlier].number != trials[later].number }
    }

    if is_sound(key, trial) { trials.push(trial) } else { left_out.push(key) }
  }

  trials.sort_by(trial => -trial.number)
  Notebook { trials, left_out }
}

fn is_sound(key: Str, trial: Trial) -> Bool {
  key == key_for(trial.number)
    and not trial.design.plan.steps.is_empty()
    and can_be_built(trial.design)
}

// Returns the number of the trial that it already has of this design, or none if there's room for a
// new one.
pub fn Notebook.look_up(self, lesson: Lesson, design: Design) -> Size? fails Refusal {
  spec has_route = design.plan.steps.size > 0
  spec is_known = any trial in @trials { trial.is_of(lesson, design) }
  claim succeeds == (has_route and (is_known or @trials.size < 20))
  claim if succeeds { (result is none) == not is_known }
  claim if succeeds and result is some(number) {
    any trial in @trials { trial.number == number and trial.is_of(lesson, design) }
  }

  if design.plan.steps.is_empty() { fail Refusal.no_route }
  for trial in @trials {
    if trial.is_of(lesson, design) { return trial.number }
  }

  if @trials.size >= most_trials { fail Refusal.full }
  none
}

// The highest number of any trial that's saved, even a damaged one.
pub fn Notebook.last_number(self) -> Size {
  claim every trial in @trials { trial.number <= result }

  newest = @trials.first()?.number else 0
  max(newest, @left_out.filter_map(key => Size.of(try key.to_int())).max() else 0)
}

pub fn Notebook.notice(self) -> Text? {
  match @left_out.size {
    0 => none
    1 => "One saved trial is damaged, and was left out."
    else => "{@left_out.size} saved trials are damaged, and were left out."
  }
}

// The two trials to compare. Each side has the one that was chosen for it, if that's still here.
// Otherwise they're the newest, with the older on the left. It's none if there aren't two.
pub fn Notebook.pair(self, left: Size?, right: Size?) -> (Trial, Trial)? {
  claim (result is none) == (@trials.size < 2)
  claim if result is some((a, b)) { @trials.has(a) and @trials.has(b) and a.number != b.number }
  claim every a in @trials {
    every b in @trials {
      if a.number == left and b.number == right and a.number != b.number { result == some((a, b)) }
    }
  }

  second = @numbered(right, none) else try @newest(left)
  first = @numbered(left, second.number) else try @newest(second.number)
  (first, second)
}

fn Notebook.numbered(self, number: Size?, but: Size?) -> Trial? {
  @trials.first_where(trial => trial.number == number and trial.number != but)
}

fn Notebook.newest(self, but: Size?) -> Trial? { @trials.first_where(trial => trial.number != but) }
