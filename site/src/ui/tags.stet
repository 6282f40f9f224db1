// The tag that hangs beside each booth, with its name, its load and its preference.
import ../floor/camera { Camera }
import ../floor/design { Footprint }
import ../floor/grid { Place }
import ../names { booth_name }
import ./pointer
import ./session

pub view Tags(camera: Camera) {
  for booth in 0..session.design.places.size {
    <Tag booth={booth} camera={camera}/>
  }
}

// A tag hangs from its booth's left, where there are no belts, or its right if a wall is too near.
// It's much wider than it is tall.
fn edge_for_tag(footprint: Footprint) -> Place {
  heading = footprint.place.heading
  left = Place { cell: footprint.slot(-1).cell, heading: heading.left() }
  room = if left.heading is :north | :south { 3 } else { 10 }
  if left.cell.toward(left.heading, room).is_on_floor() { return left }
  Place { cell: footprint.slot(footprint.slots).cell, heading: heading.right() }
}

view Tag(booth: Size, camera: Camera) {
  live plan = session.design.plan
  live edge = edge_for_tag(session.design.footprint(:booth(booth)))
  live hook = @edge.cell.center() + @edge.heading.vector() * 0.9
  live anchor = camera.to_canvas(@hook)
  live unzoomed = Camera(camera.width, camera.height).to_canvas(@hook)
  live is_overloaded = @plan.is_overloaded(booth)

  // A short cleaning could come and go between two reports.
  live is_being_cleaned = session.world.factory.is_being_cleaned(booth)

  <button
    class="plain tag {@edge.heading.name}"
    class.overloaded={@is_overloaded}
    style.left="{@anchor.0}px"
    style.top="{@anchor.1}px"
    style.--x="{@unzoomed.0}px"
    style.--y="{@unzoomed.1}px"
    aria-pressed={session.selected == some(:booth(booth))}
    on.click={session.touch(booth)}
    on.keyup={if event.key == "Tab" { pointer.look_at_focus() }}
  >
    <span>
      <b>{booth_name(@plan, booth)}</b>
      " · "
      <span class="asked">"load " <span class="load">"{@plan.load_percent(booth)}%"</span></span>
    </span>
    <small>{@plan.booths[booth].preference.title}</small>
    if @is_overloaded { <em class="flag too-much">"Too much work"</em> }
    if @is_being_cleaned {
      <em class="flag being-cleaned">"Cleaning"</em>
    } else if not @is_overloaded and session.report.starved.has(booth) {
      <em class="flag starved">"Starved"</em>
    }
  </button>
}
