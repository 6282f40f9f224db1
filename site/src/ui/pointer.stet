// Turns the canvas's events into moves of the hand and of the camera.
import browser
import page
import shading { Vec2 }
import extra/gestures
import ../floor/camera { Camera }
import ./session

pub var camera = Camera(960.0, 600.0)
var pointers = gestures.Pointers.new()

pub fn resize(width: F64, height: F64) { @camera.resize(width, height) }

fn point_under(event: PointerEvent) -> Vec2 { @camera.to_floor(event.x, event.y) }

// A second finger makes it a pinch, so whatever the first was holding is left where it is.
pub fn press(event: PointerEvent) {
  if event.button != 0 { return }
  @pointers.press(event)
  if @pointers.count() == 1 {
    session.press(point_under(event))
  } else {
    session.interrupt(:second_finger_on_floor)
  }
}

// A second finger may miss the canvas, and land on a tag or beside the floor.
pub fn press_anywhere(event: PointerEvent) {
  if session.hand.grip is none { return }
  pressed = browser.event_of(event.handle)?.as<browser.PointerEvent>() else return
  if not pressed.is_primary { session.interrupt(:second_finger_elsewhere) }
}

pub fn move(event: PointerEvent) {
  is_panning = @pointers.count() > 1 or session.hand.grip is some(:floor)
  if @pointers.move(event) is some(motion) and is_panning {
    @camera.follow(motion)
  } else {
    session.move_hand(point_under(event))
  }
}

pub fn lift(event: PointerEvent) { session.let_go(is_tap: @pointers.lift(event)) }

pub fn cancel(event: PointerEvent) {
  @pointers.cancel(event)
  session.interrupt(:canceled_by_device)
}

pub fn turn_wheel(event: PointerEvent) { @camera.follow(gestures.wheel(event, always_zooms: true)) }

// The arrows pan, + and - zoom, and 0 shows the whole floor. With Shift, an arrow moves a machine.
pub fn press_key(event: KeyEvent) {
  if event.shift and event.key.starts_with("Arrow") { return }
  motion = gestures.key(event, @camera.width, @camera.height) else return
  event.prevent_default()
  @camera.follow(motion)
}

// Pans until whatever has the focus is as near the middle of the canvas as it can be.
pub fn look_at_focus() {
  (some(canvas), some(focus)) = (page.rect("canvas"), page.rect(":focus")) else return
  dx = canvas.x - focus.x + (canvas.width - focus.width) / 2.0
  dy = canvas.y - focus.y + (canvas.height - focus.height) / 2.0
  @camera.follow(gestures.Motion { x: 0.0, y: 0.0, dx, dy })
}
