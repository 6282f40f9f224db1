// The trial that's running, and the notebook as it's saved in the browser. This doesn't import the
// session, so it can't change the floor or Undo.
import storage
import worker
import widgets/dialog
import widgets/toasts
import ../floor/design { Design }
import ../lessons { Lesson }
import ../notebook { Notebook }
import ../trial { Figures, Run, Trial, hours }
import ../trial_key

pub table Leaf | title: Str {
  entries      | "Trials"
  compare      | "Compare"
}

// Each trial is saved by itself, so that damage to one can't spoil another.
live saved = storage.records<Trial>("trials")
live last_given = storage.slot("last-trial-number", Size(0), area: :unsent)

pub live notebook = Notebook(@saved.all, @saved.unreadable, @last_given.value)
pub var hours_run = 0
pub var is_open = false
pub var leaf = Leaf.entries

// The number of the trial that the notebook was opened at.
pub var shown: Size? = none

// The key of this tab's latest trial, until any trial is removed.
var latest_key: Text? = none
live latest = @notebook.saved_under(try @latest_key)
live renumbered = @notebook.renumbered(@saved.all)

// A trial that has lost a tie is saved with its new number, which it then keeps if the other goes.
task save_new_numbers {
  restart on @renumbered

  for (key, number) in copy @renumbered { @saved.change(key, trial => trial.number = number) }
}

// The student may be in the middle of something, so the notebook doesn't open by itself. A trial
// that takes a new number is announced again.
task announce {
  run while @latest is some(trial)
  restart on @latest

  news = "Trial {trial.number} is “{trial.verdict().title}”."
  if await toasts.show_with_button(news, "Show it") { open(at: trial.number) }
}

task tell_of_damage {
  restart on @notebook.left_out.size

  if @notebook.notice() is some(notice) { toasts.show(notice, kind: :warning, duration: 15s) }
}

pub fn open(at: Size? = none) { (@is_open, @leaf, @shown) = (true, :entries, at) }
pub fn turn_to(leaf: Leaf) { (@leaf, @shown) = (leaf, none) }
pub fn close() { @is_open = false }

pub action try_design(lesson: Lesson, design: Design) {
  skip if running

  @hours_run = 0
  await until not @saved.is_loading
  if not needs_trial(lesson, design) { return }
  figures = await run_unseen(design) else {
    toasts.show("The trial couldn't be started. Check the connection, and try again.", kind: :error)
    return
  }

  // Another tab may have written in the notebook meanwhile.
  if not needs_trial(lesson, design) { return }
  trial = Trial { number: use_up_numbers(fresh: 1), lesson, design, figures }
  key = trial_key.of(trial)
  @saved.set(key, trial)
  @latest_key = key
}

// If it doesn't, the student is told why, or shown the trial that the notebook already has.
fn needs_trial(lesson: Lesson, design: Design) -> Bool {
  known = @notebook.look_up(lesson, design) catch refusal {
    toasts.show(refusal.reason, kind: :warning)
    return false
  }

  if known is some(number) { open(at: number) }
  known is none
}

// It runs on another core, so that the floor keeps its pace. It's none if that can't be started.
fn run_unseen(design: Design) -> Figures? {
  var unseen = try await worker.keep(() => Run(design))
  for hour in 1..=hours {
    await unseen.run((edit run) => run.pass_hour())
    @hours_run = hour
  }

  await unseen.run((edit run) => copy run.figures)
}

// Saves that every number so far has been given, and `fresh` more, and returns the last of them.
// What's saved may be ahead of the notebook, if another tab has only just given one.
fn use_up_numbers(fresh: Size) -> Size {
  highest = @notebook.highest_number
  @last_given.change((edit last) => {
    last = max(last, highest) + fresh
    last
  })
}

// Undo can't bring a trial back, so the student is asked first.
pub action ask_to_remove(number: Size) {
  skip if running

  // The number may pass to another tab's trial while the student thinks.
  key = @notebook.key_of(number) else return
  is_sure = await dialog.confirm(
    "Remove trial {number}?",
    detail: "Its design goes with it, and Undo won't bring it back.",
    accept: "Remove",
    is_destructive: true,
  )
  if is_sure { remove(key) }
}

// They stay saved until this is asked for, since a later version of the page may have written them.
pub fn discard_damaged() {
  for key in copy @notebook.left_out { remove(key) }
}

// The last number given may have been lost, so it's saved again before a trial takes its own away.
fn remove(key: Str) {
  @latest_key = none
  _ = use_up_numbers(fresh: 0)
  @saved.remove(key)
}
