// The trials that a student has kept.
import ./floor/design { Design }
import ./floor/edits { can_be_built, is_within_limits }
import ./lessons { Lesson }
import ./trial { Trial }
import ./trial_key

pub const most_trials = 20

pub table Refusal | reason: Str {
  no_route        | "Draw some belts first."
  full            | "The notebook is full. Remove a trial first."
}

// A trial, and the key that it's saved under.
pub data Entry { key: Text, trial: Trial }

// `left_out` has the keys of the saved trials that are damaged. `highest_number` is the highest
// that any trial has had, even one that's damaged or has been removed.
pub type Notebook {
  pub readonly entries: List<Entry>,
  pub readonly left_out: List<Text>,
  pub readonly highest_number: Size,
}
  // The newest is first, and no two have the same number.
  claim every later in 0..@entries.size {
    every earlier in 0..later {
      @entries[earlier].trial.number > @entries[later].trial.number
    }
  }
  claim every entry in @entries { entry.trial.number <= @highest_number }
  // Any of them can be put on the floor.
  claim every entry in @entries {
    is_within_limits(entry.trial.design.plan) and entry.trial.design.has_room()
  }

// `saved` has the trials that could be read, and `unreadable` has the keys of the rest.
// `last_given` is the last number that any trial was given, though it may have been removed.
pub fn Notebook.new(saved: Map<Text, Trial>, unreadable: [Text], last_given: Size) -> Notebook {
  // Each saved trial is either listed or counted as left out, whatever has become of the others.
  claim every key, trial in saved {
    if is_sound(key, trial) {
      any entry in result.entries { entry.key == key }
    } else {
      result.left_out.has(key)
    }
  }

  claim result.entries.size + result.left_out.size == saved.size + unreadable.size
  claim result.highest_number >= last_given

  // A trial is listed as it was saved, but takes a new number if another is listed under its own.
  claim every entry in result.entries {
    saved.get(entry.key) is some(trial)
      and entry.trial == Trial { ..trial, number: entry.trial.number }
      and (entry.trial.number == trial.number
        or (has_number(result.entries, trial.number) and entry.trial.number > last_given))
  }

  var entries = List<Entry>(), left_out: List<Text> = unreadable
  for key, trial in saved {
    invariant every it in entries { saved.get(it.key) == it.trial and is_sound(it.key, it.trial) }
    invariant every seen, trial_seen in saved {
      _rest.has(seen)
        or if is_sound(seen, trial_seen) {
          any it in entries { it.key == seen }
        } else {
          left_out.has(seen)
        }
    }

    if is_sound(key, trial) { entries.push(Entry { key, trial }) } else { left_out.push(key) }
  }

  entries.sort_by(entry => trial_key.tie_rank(entry.key))
  var highest_number = highest_so_far(entries, left_out, last_given)
  settle_ties(edit entries, edit highest_number)
  entries.sort_by(entry => -entry.trial.number)
  Notebook { entries, left_out, highest_number }
}

fn is_sound(key: Str, trial: Trial) -> Bool {
  trial_key.allows(key, trial.number)
    and not trial.design.plan.steps.is_empty()
    and can_be_built(trial.design)
}

// `last_given` is saved apart from the trials, and may have been lost or not yet heard of.
fn highest_so_far(entries: [Entry], left_out: [Text], last_given: Size) -> Size {
  claim result >= last_given and every entry in entries { entry.trial.number <= result }

  listed = entries.map(entry => entry.trial.number).max() else 0
  damaged = left_out.filter_map(key => trial_key.first_number(key)).max() else 0
  max(last_given, max(listed, damaged))
}

// The first to have a number keeps it, and any other takes the next that has never been given.
fn settle_ties(edit entries: List<Entry>, edit highest: Size) {
  proved require every entry in entries { entry.trial.number <= highest }
  claim entries.size == (old entries).size and highest >= old highest
  claim every later, entry in entries {
    entry.trial.number <= highest and not has_number(entries[..later], entry.trial.number)
  }

  claim every k, was in old entries {
    entries[k] == Entry { ..was, trial: Trial { ..was.trial, number: entries[k].trial.number } }
      and (entries[k].trial.number == was.trial.number
        or (has_number(entries, was.trial.number) and entries[k].trial.number > old highest))
  }

  for k in 0..entries.size {
    number = entries[k].trial.number
    if entries[..k].any(earlier => earlier.trial.number == number) {
      highest += 1
      entries[k].trial.number = highest
    }
  }
}

spec fn has_number(entries: [Entry], number: Int) -> Bool {
  any entry in entries { entry.trial.number == number }
}

pub fn Notebook.trials(self) -> List<Trial> { @entries.map(entry => entry.trial) }

pub fn Notebook.saved_under(self, key: Str) -> Trial? {
  @entries.first_where(entry => entry.key == key)?.trial
}

pub fn Notebook.key_of(self, number: Size) -> Text? {
  @entries.first_where(entry => entry.trial.number == number)?.key
}

// The key and the new number of each trial that's listed under another number than it's saved with.
pub fn Notebook.renumbered(self, saved: Map<Text, Trial>) -> List<(Text, Size)> {
  var changes = List<(Text, Size)>()
  for entry in @entries {
    number = entry.trial.number
    if saved.get(entry.key)?.number != number { changes.push((entry.key, number)) }
  }

  changes
}

// Returns the number of the trial that it already has of this design, or none if there's room for a
// new one.
pub fn Notebook.look_up(self, lesson: Lesson, design: Design) -> Size? fails Refusal {
  spec has_route = design.plan.steps.size > 0
  spec is_known = any entry in @entries { entry.trial.is_of(lesson, design) }
  claim succeeds == (has_route and (is_known or @entries.size < 20))
  claim if succeeds { (result is none) == not is_known }
  claim if succeeds and result is some(number) {
    any entry in @entries {
      entry.trial.number == number and entry.trial.is_of(lesson, design)
    }
  }

  if design.plan.steps.is_empty() { fail Refusal.no_route }
  for entry in @entries {
    if entry.trial.is_of(lesson, design) { return entry.trial.number }
  }

  if @entries.size >= most_trials { fail Refusal.full }
  none
}

pub fn Notebook.notice(self) -> Text? {
  match @left_out.size {
    0 => none
    1 => "One saved trial is damaged, and was left out."
    else => "{@left_out.size} saved trials are damaged, and were left out."
  }
}

// The two trials to compare. Each side has the one that was chosen for it, if that's still here.
// Otherwise they're the newest, with the older on the left. It's none if there aren't two.
pub fn Notebook.pair(self, left: Size?, right: Size?) -> (Trial, Trial)? {
  claim (result is none) == (@entries.size < 2)
  claim if result is some((a, b)) {
    @trials().has(a) and @trials().has(b) and a.number != b.number
  }

  claim every a in @trials() {
    every b in @trials() {
      if a.number == left and b.number == right and a.number != b.number { result == some((a, b)) }
    }
  }

  second = @numbered(right, none) else try @newest(left)
  first = @numbered(left, second.number) else try @newest(second.number)
  (first, second)
}

fn Notebook.numbered(self, number: Size?, but: Size?) -> Trial? {
  @entries.first_where(it => it.trial.number == number and it.trial.number != but)?.trial
}

fn Notebook.newest(self, but: Size?) -> Trial? {
  @entries.first_where(it => it.trial.number != but)?.trial
}
