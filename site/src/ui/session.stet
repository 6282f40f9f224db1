// The factory that the page is showing, and the ways that the page can change it.
import shading { Vec2 }
import extra/undo as undo_stack
import widgets/toasts
import ../floor/design { Design, Machine }
import ../floor/edits { Edit, Refusal, edited }
import ../hand { Hand, Interruption, Tool }
import ../lessons { Lesson }
import ../report { Report }
import ../world { World, seconds_per_second }

// A hidden tab gets no frames, so no more than this many milliseconds are made up for.
const longest_frame = 100.0

pub table Speed | title: Str | factor: F64 {
  slow          | "⅛×"       | 0.125
  usual         | "1×"       | 1.0
  fast          | "3×"       | 3.0
  fastest       | "10×"      | 10.0
}

pub var lesson = Lesson.seven_coats
pub var speed = Speed.usual
pub var is_paused = false
pub var selected: Machine? = :booth(0)
pub var hand = Hand()

// The world changes on every frame, so views read the design and the report, which change less.
pub var world = World.of(@lesson)
pub var design = copy @world.design
pub var report = Report(@world)

// What Undo brings back. Each opening of a lesson begins a new run.
pub data Version { lesson: Lesson, design: Design, run: Int }

pub var versions = undo_stack.History<Version>.new(100)
var current_run = 0
var latest_run = 0
var last_change: Edit? = none

task run_factory {
  run while not @is_paused

  var last_frame = await Window.next_frame()
  loop {
    now = await Window.next_frame()
    seconds = min(now - last_frame, longest_frame) / 1000.0
    @world.advance(seconds * seconds_per_second * @speed.factor)
    last_frame = now
  }
}

task refresh_report {
  loop {
    await sleep(200ms)
    @report = Report(@world)
  }
}

fn current_version() -> Version {
  Version { lesson: @lesson, design: @design, run: @current_run }
}

// A design that the student has changed is kept for Undo.
pub fn open(lesson: Lesson) {
  if @design != @lesson.design() { @versions.record(current_version()) }
  begin_run(lesson, lesson.design())
}

// Opens a lesson with a design from the notebook. Undo goes back even to a design that's unchanged.
pub fn open_with(lesson: Lesson, design: Design) {
  @versions.record(current_version())
  begin_run(lesson, design)
}

fn begin_run(lesson: Lesson, design: Design) {
  @latest_run += 1
  begin(Version { lesson, design, run: @latest_run })
}

fn begin(version: Version) {
  (@lesson, @current_run) = (version.lesson, version.run)
  @world = World.opening(version.lesson, version.design)
  @selected = if version.design.places.is_empty() { none } else { :booth(0) }
  @hand = Hand()
  @last_change = none
  publish()
}

// Makes a change, or else tells the student why it can't be made.
pub fn change(change: Edit) {
  changed = edited(@design, change) catch refusal { return refuse(refusal) }
  if changed == @design { return }
  if not change.continues(@last_change) { @versions.record(current_version()) }
  @last_change = change
  if change is :add_booth(_) { @selected = :booth(changed.places.size - 1) }
  if change is :remove_booth(_) { @selected = none }
  is_removal = change is :remove_booth(_) | :remove_step(_)
  interrupt(if is_removal { :booth_or_step_removed } else { :other_edit })
  @world.redesign(changed)
  publish()
}

fn refuse(refusal: Refusal) { toasts.show(refusal.reason, kind: :warning) }

// Leads a visit's incoming belt to a booth, and selects whichever booth then has the visit. Returns
// the visit's step, which is one later if a stop has gone in before it.
pub fn lead_belt(step: Size, booth: Size) -> Size {
  steps_before = @design.plan.steps.size
  change(:divert(step, booth))
  step_now = step + @design.plan.steps.size - steps_before
  @selected = :booth(@design.plan.steps[step_now].booth)
  step_now
}

// These bring back a design, but not the pencils that were swept up when it was changed.
pub fn undo() {
  var version = current_version()
  if @versions.undo(edit version) { restore(version) } else { interrupt(:nothing_to_undo_or_redo) }
}

pub fn redo() {
  var version = current_version()
  if @versions.redo(edit version) { restore(version) } else { interrupt(:nothing_to_undo_or_redo) }
}

// The factory can only run on through one edit, so a design from another run starts afresh.
fn restore(version: Version) {
  if version.run != @current_run { return begin(version) }
  if version.design.places.size != @design.places.size { @selected = none }
  @last_change = none
  interrupt(:undo_or_redo)
  @world.redesign(version.design)
  publish()
}

fn publish() {
  @design = @world.design
  @report = Report(@world)
}

pub fn select_next() {
  machines = @design.machines()
  current = machines.find(@selected else machines[machines.size - 1])
    else panic("a selected machine is on the floor")
  @selected = machines[(current + 1) % machines.size]
}

pub fn tip_barrow() { @world.tip_barrow() }
pub fn mop() { @world.mop() }
pub fn toggle_pause() { @is_paused = not @is_paused }

pub fn set_speed(speed: Speed) {
  @speed = speed
  @is_paused = false
}

// ## The hand

pub fn pick_up(tool: Tool) { @hand = Hand(tool) }
pub fn interrupt(by: Interruption) { @hand.interrupt(by) }
pub fn leave() { @hand.leave() }

pub fn press(at: Vec2) {
  @hand.press(@world, at)
  if @hand.grip is some(:machine(machine, _)) { @selected = machine }
}

pub fn move_hand(to: Vec2) {
  outcome = @hand.move(@design, to)
  for asked in outcome.edits { change(asked) }
  for refusal in outcome.refusals { refuse(refusal) }
}

pub fn let_go(is_tap: Bool) {
  if not is_tap and @hand.pending(@design) is some(asked) { change(asked) }
  if is_tap and @hand.grip is some(:machine(:hopper, _)) { tip_barrow() }
  for asked in @hand.let_go() { change(asked) }
}

// A booth's tag stands for the booth, so the keyboard can select one and draw belts too.
pub fn touch(booth: Size) {
  @selected = :booth(booth)
  if @hand.tool == :draw_belts { change(:add_step(booth)) }
}
