// The trials that a student has kept.
import fnv
import json
import ./floor/design { Design }
import ./floor/edits { can_be_built, is_within_limits }
import ./lessons { Lesson }
import ./trial { Trial }

pub const most_trials = 20

pub table Refusal | reason: Str {
  no_route        | "Draw some belts first."
  full            | "The notebook is full. Remove a trial first."
}

// `keys` has the key that each number's trial is saved under, and `left_out` has the keys of the
// saved trials that are damaged.
pub type Notebook {
  pub readonly trials: List<Trial>,
  pub readonly keys: Map<Size, Text>,
  pub readonly left_out: List<Text>,
}
  // The newest is first, and no two have the same number.
  claim every later in 0..@trials.size {
    every earlier in 0..later { @trials[earlier].number > @trials[later].number }
  }
  // Any of them can be put on the floor.
  claim every trial in @trials {
    is_within_limits(trial.design.plan) and trial.design.has_room()
  }

// Two tabs can give one number at the same moment, so a key also has a hash of its trial, and
// neither can be saved over the other. A trial keeps its key if it takes a new number.
pub fn key_for(trial: Trial) -> Text {
  "{trial.number}-{fnv.hash_64(json.encode(trial).bytes).hex(16)}"
}

// The number that a key's trial was first given. The oldest keys are nothing else.
fn number_in(key: Str) -> Size? { Size.of(try key.cut('-').0.to_int()) }

fn highest_in(keys: [Text]) -> Size { keys.filter_map(key => number_in(key)).max() else 0 }

// `saved` has the trials that could be read, and `unreadable` has the keys of the rest.
// `last_given` is the last number that any trial was given, though it may have been removed.
pub fn Notebook.new(saved: Map<Text, Trial>, unreadable: [Text], last_given: Size) -> Notebook {
  // Each saved trial is either listed or counted as left out, whatever has become of the others.
  claim every key, trial in saved {
    if is_sound(key, trial) {
      any listed in result.trials { result.keys.get(listed.number) == key }
    } else {
      result.left_out.has(key)
    }
  }

  claim result.trials.size + result.left_out.size == saved.size + unreadable.size

  // A trial is listed as it was saved, but takes a new number if another is listed under its own.
  claim every listed in result.trials {
    result.keys.get(listed.number) is some(key)
      and saved.get(key) is some(trial)
      and listed == Trial { ..trial, number: listed.number }
      and (listed.number == trial.number
        or (result.keys.has(trial.number) and listed.number > last_given))
  }

  var sound = List<Text>(), left_out: List<Text> = unreadable
  for key, trial in saved {
    invariant sound.size + left_out.size + _rest.size() == saved.size + unreadable.size
    invariant every kept in sound { saved.get(kept) is some(it) and is_sound(kept, it) }
    invariant every seen, it in saved {
      _rest.has(seen) or if is_sound(seen, it) { sound.has(seen) } else { left_out.has(seen) }
    }

    if is_sound(key, trial) { sound.push(key) } else { left_out.push(key) }
  }

  // Every tab settles a tie in the same way. The shortest keys are the oldest, so they go first.
  sound.sort_by(key => (key.size, key[..]))
  numbers = untied(sound.map(key => saved[key].number), max(last_given, highest_in(left_out)))
  var trials = List<Trial>(), keys = Map<Size, Text>()
  for k, key in sound {
    invariant trials.size == k and every done in 0..k {
      trials[done] == Trial { ..saved[sound[done]], number: numbers[done] }
        and keys.get(numbers[done]) == sound[done]
    }

    trials.push(Trial { ..saved[key], number: numbers[k] })
    keys[numbers[k]] = key
  }

  prove every number in numbers { keys.has(number) }
  prove every k, key in sound {
    numbers[k] == saved[key].number or keys.has(saved[key].number)
  }

  trials.sort_by(trial => -trial.number)
  Notebook { trials, keys, left_out }
}

// The first to have a number keeps it, and any other takes one that has never been given.
fn untied(numbers: [Size], last_given: Size) -> List<Size> {
  claim result.size == numbers.size
  claim every later in 0..result.size {
    every earlier in 0..later { result[earlier] != result[later] }
  }

  claim every k, number in numbers {
    result[k] == number or (result.has(number) and result[k] > last_given)
  }

  var last = max(last_given, numbers.max() else 0), given = List<Size>()
  for number in numbers {
    invariant every it in given { it <= last }

    if given.has(number) {
      last += 1
      given.push(last)
    } else {
      given.push(number)
    }
  }

  given
}

// A trial's number can only have gone up, and only if its key has a hash.
fn is_sound(key: Str, trial: Trial) -> Bool {
  first = number_in(key) else return false
  (if key.has('-') { first <= trial.number } else { key == "{trial.number}" })
    and not trial.design.plan.steps.is_empty()
    and can_be_built(trial.design)
}

pub fn Notebook.saved_under(self, key: Str) -> Trial? {
  @trials.first_where(trial => @keys.get(trial.number) == key)
}

// The key and the new number of each trial that's listed under another number than it's saved with.
pub fn Notebook.renumbered(self, saved: Map<Text, Trial>) -> List<(Text, Size)> {
  var changes = List<(Text, Size)>()
  for number, key in @keys {
    if saved.get(key)?.number != number { changes.push((key, number)) }
  }

  changes
}

// Returns the number of the trial that it already has of this design, or none if there's room for a
// new one.
pub fn Notebook.look_up(self, lesson: Lesson, design: Design) -> Size? fails Refusal {
  spec has_route = design.plan.steps.size > 0
  spec is_known = any trial in @trials { trial.is_of(lesson, design) }
  claim succeeds == (has_route and (is_known or @trials.size < 20))
  claim if succeeds { (result is none) == not is_known }
  claim if succeeds and result is some(number) {
    any trial in @trials { trial.number == number and trial.is_of(lesson, design) }
  }

  if design.plan.steps.is_empty() { fail Refusal.no_route }
  for trial in @trials {
    if trial.is_of(lesson, design) { return trial.number }
  }

  if @trials.size >= most_trials { fail Refusal.full }
  none
}

// The highest number of any trial that's saved, even a damaged one.
pub fn Notebook.last_number(self) -> Size {
  claim every trial in @trials { trial.number <= result }

  newest = @trials.first()?.number else 0
  max(newest, highest_in(@left_out))
}

pub fn Notebook.notice(self) -> Text? {
  match @left_out.size {
    0 => none
    1 => "One saved trial is damaged, and was left out."
    else => "{@left_out.size} saved trials are damaged, and were left out."
  }
}

// The two trials to compare. Each side has the one that was chosen for it, if that's still here.
// Otherwise they're the newest, with the older on the left. It's none if there aren't two.
pub fn Notebook.pair(self, left: Size?, right: Size?) -> (Trial, Trial)? {
  claim (result is none) == (@trials.size < 2)
  claim if result is some((a, b)) { @trials.has(a) and @trials.has(b) and a.number != b.number }
  claim every a in @trials {
    every b in @trials {
      if a.number == left and b.number == right and a.number != b.number { result == some((a, b)) }
    }
  }

  second = @numbered(right, none) else try @newest(left)
  first = @numbered(left, second.number) else try @newest(second.number)
  (first, second)
}

fn Notebook.numbered(self, number: Size?, but: Size?) -> Trial? {
  @trials.first_where(trial => trial.number == number and trial.number != but)
}

fn Notebook.newest(self, but: Size?) -> Trial? { @trials.first_where(trial => trial.number != but) }
