// The factory that the page is showing, and the ways that the page can change it.
import widgets/toasts
import ../floor/design { Machine }
import ../floor/edits { Edit, edited }
import ../lessons { Lesson }
import ../report { Report }
import ../world { World, seconds_per_second }

// A hidden tab gets no frames, so no more than this many milliseconds are made up for.
const longest_frame = 100.0

pub table Speed | title: Str | factor: F64 {
  slow          | "⅛×"       | 0.125
  usual         | "1×"       | 1.0
  fast          | "3×"       | 3.0
  fastest       | "10×"      | 10.0
}

pub var lesson = Lesson.seven_coats
pub var speed = Speed.usual
pub var is_paused = false
pub var selected: Machine? = :booth(0)

// The world changes on every frame, so views read the design and the report, which change less.
pub var world = World.of(@lesson)
pub var design = copy @world.design
pub var report = Report(@world)

task run_factory {
  run while not @is_paused

  var last_frame = await Window.next_frame()
  loop {
    now = await Window.next_frame()
    seconds = min(now - last_frame, longest_frame) / 1000.0
    @world.advance(seconds * seconds_per_second * @speed.factor)
    last_frame = now
  }
}

task refresh_report {
  loop {
    await sleep(200ms)
    @report = Report(@world)
  }
}

pub fn open(lesson: Lesson) {
  @lesson = lesson
  @world = World.of(lesson)
  @selected = :booth(0)
  publish()
}

// Makes a change, or else tells the student why it can't be made.
pub fn change(change: Edit) {
  changed = edited(@design, change) catch refusal {
    toasts.show(refusal.reason, kind: :warning)
    return
  }

  if change is :add_booth(_) { @selected = :booth(changed.places.size - 1) }
  if change is :remove_booth(_) { @selected = none }
  @world.redesign(changed)
  publish()
}

fn publish() {
  @design = @world.design
  @report = Report(@world)
}

pub fn select(machine: Machine?) { @selected = machine }
pub fn tip_barrow() { @world.tip_barrow() }
pub fn mop() { @world.mop() }
pub fn toggle_pause() { @is_paused = not @is_paused }

pub fn set_speed(speed: Speed) {
  @speed = speed
  @is_paused = false
}
