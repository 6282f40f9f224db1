// The row of controls above the floor.
import icons { Icon }
import ./session { Speed }

pub view Toolbar() {
  <header class="toolbar">
    <button
      class="icon ghost"
      aria-label="Mop the floor"
      data-tip="Mop the floor"
      on.click={session.mop()}
    >
      <Icon name={icons.brush_cleaning}/>
    </button>
    <Pace/>
  </header>
}

view Pace() {
  <div class="pace">
    <span class="clock">{session.report.clock}</span>
    <div class="segmented" role="group" aria-label="Speed">
      <button aria-label="Pause" aria-pressed={session.is_paused} on.click={session.toggle_pause()}>
        <Icon name={icons.pause}/>
      </button>
      for speed in Speed.all {
        <button
          aria-pressed={speed == session.speed and not session.is_paused}
          on.click={session.set_speed(speed)}
        >
          {speed.title}
        </button>
      }
    </div>
  </div>
}
