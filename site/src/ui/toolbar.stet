// The row of controls above the floor.
import icons { Icon }
import widgets/menus
import ../rules/plan { Kind }
import ./commands
import ./icon_button { IconButton }
import ./session { Speed }

pub view Toolbar() {
  <header class="toolbar">
    <Tools/>
    <Shop/>
    <IconButton label="Undo" disabled={not session.versions.can_undo()} on.click={session.undo()}>
      <Icon name={icons.undo_2}/>
    </IconButton>
    <IconButton label="Redo" disabled={not session.versions.can_redo()} on.click={session.redo()}>
      <Icon name={icons.redo_2}/>
    </IconButton>
    <IconButton label="Mop the floor" on.click={session.mop()}>
      <Icon name={icons.brush_cleaning}/>
    </IconButton>
    <IconButton label="How it works" on.click={commands.show_help()}>
      <Icon name={icons.info}/>
    </IconButton>
    <Pace/>
  </header>
}

view Tools() {
  <div class="segmented" role="group" aria-label="Tool">
    <button aria-pressed={session.hand.tool == :arrange} on.click={session.pick_up(:arrange)}>
      <Icon name={icons.hand}/>"Arrange"
    </button>
    <button aria-pressed={session.hand.tool == :draw_belts} on.click={session.pick_up(:draw_belts)}>
      <Icon name={icons.pencil_line}/>"Draw belts"
    </button>
  </div>
}

view Shop() {
  <menus.Menu class="ghost">
    view label() { <Icon name={icons.plus}/>"Add" }
    for kind in Kind.all {
      <menus.MenuItem on.click={session.change(:add_booth(kind))}>{kind.title}</menus.MenuItem>
    }
  </menus.Menu>
}

view Pace() {
  <div class="pace">
    <span class="clock">{session.report.clock}</span>
    <div class="segmented" role="group" aria-label="Speed">
      <button aria-label="Pause" aria-pressed={session.is_paused} on.click={session.toggle_pause()}>
        <Icon name={icons.pause}/>
      </button>
      for speed in Speed.all {
        <button
          aria-pressed={speed == session.speed and not session.is_paused}
          on.click={session.set_speed(speed)}
        >
          {speed.title}
        </button>
      }
    </div>
  </div>
}
