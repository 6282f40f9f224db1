// The tag that hangs beside each booth, with its name, its load and its preference.
import ../floor/camera { Camera }
import ../report { booth_name }
import ./session

pub view Tags(camera: Camera) {
  for booth in 0..session.design.places.size {
    <Tag booth={booth} camera={camera}/>
  }
}

view Tag(booth: Size, camera: Camera) {
  live plan = session.design.plan
  live footprint = session.design.footprint(:booth(booth))
  live side = @footprint.place.heading.left()
  live anchor = camera.to_canvas(@footprint.slot(-1).cell.center() + @side.vector() * 0.9)
  live is_overloaded = @plan.is_overloaded(booth)

  <button
    class="plain tag {@side.name}"
    class.overloaded={@is_overloaded}
    style.left="{@anchor.0}px"
    style.top="{@anchor.1}px"
    aria-pressed={session.selected == some(:booth(booth))}
    on.click={session.touch(booth)}
  >
    <span>
      <b>{booth_name(@plan, booth)}</b>
      " · load "
      <span class="load">"{@plan.load_percent(booth)}%"</span>
    </span>
    <small>{@plan.booths[booth].preference.title}</small>
    if @is_overloaded {
      <em class="flag too-much">"Too much work"</em>
    } else if session.report.starved.has(booth) {
      <em class="flag starved">"Starved"</em>
    }
  </button>
}
