// The settings of the machine that's selected.
import icons { Icon }
import extra/sortable { Sortable }
import widgets/menus
import ../floor/design { Machine }
import ../floor/edits { hands_over }
import ../names { Visit, booth_name, visits_to }
import ../rules/plan { most_cleaning, most_work }
import ../rules/preference { Preference }
import ./icon_button { IconButton }
import ./session

pub view Inspector() {
  match session.selected {
    some(:booth(booth)) => <BoothSettings key={booth} booth={booth}/>
    some(:hopper) => <Title text="Hopper" machine={:hopper}/>
    some(:crate) => <Title text="Crate" machine={:crate}/>
    none => <p class="muted">
      "Click a booth to choose who goes first, and how long each visit takes."
    </p>
  }
}

view Title(text: Str, machine: Machine) {
  <div class="title">
    <h2>{text}</h2>
    <IconButton label="Turn" on.click={session.change(:turn(machine))}>
      <Icon name={icons.rotate_cw_square}/>
    </IconButton>
    if machine is :booth(booth) {
      <IconButton label="Remove booth" on.click={session.change(:remove_booth(booth))}>
        <Icon name={icons.trash_2}/>
      </IconButton>
    }
  </div>
}

view BoothSettings(booth: Size) {
  live plan = session.design.plan
  live load = @plan.load_percent(booth)
  live time = if @plan.booths[booth].cleaning == 0 {
    "time"
  } else {
    "{@plan.time_for_work(booth) / 60} minutes"
  }

  <div class="settings">
    <Title text={booth_name(@plan, booth)} machine={:booth(booth)}/>
    <p class="demand" class.danger={@plan.is_overloaded(booth)}>
      "Asked to work {@load}% of its {@time}."
    </p>
    <select
      aria-label="Who goes first"
      value={@plan.booths[booth].preference}
      on.change={session.change(:prefer(booth, value))}
    >
      for preference in Preference.all {
        <option value={preference.name}>{preference.title}</option>
      }
    </select>
    <Visits booth={booth}/>
    <CleaningSlider booth={booth}/>
  </div>
}

view CleaningSlider(booth: Size) {
  live minutes = session.design.plan.booths[booth].cleaning

  <div class="cleaning">
    <label for="cleaning">"Minutes of cleaning an hour"</label>
    <span class="minutes">"{@minutes}"</span>
    <input
      id="cleaning"
      type="range"
      min="0"
      max={most_cleaning}
      value={@minutes}
      on.input={session.change(:set_cleaning(booth, value))}
    />
  </div>
}

view Visits(booth: Size) {
  live visits = visits_to(session.design.plan, booth)

  fn reorder(move: sortable.Move<Size>) {
    var steps = @visits.map(visit => visit.step)
    move.apply(edit steps, step => step)
    session.change(:order_visits(booth, steps))
  }

  if @visits.is_empty() {
    <p class="muted">"No belt comes here yet. Drag one onto it, or choose Draw belts."</p>
  } else {
    <Sortable
      items={@visits}
      id={visit => visit.step}
      name={visit => copy visit.title}
      label="Visits"
      by_handle_only
      class="visits"
      on.move={reorder(value)}
    >
      view row(visit) { <VisitRow visit={visit}/> }
    </Sortable>
    <small class="muted">"Drag the visits to give it an order of your own."</small>
  }
}

view VisitRow(visit: Visit) {
  live work = session.design.plan.steps[visit.step].work

  <div class="visit">
    <BoothList visit={visit}/>
    <span class="waiting coat-{visit.coats}" data-tip="Pencils waiting">
      {session.report.heaps[visit.step]}
    </span>
    <input
      type="range"
      aria-label="Seconds for step {visit.step + 1}"
      min="1"
      max={most_work}
      value={@work}
      on.input={session.change(:set_work(visit.step, value))}
    />
    <span class="seconds">"{@work} s"</span>
    <button
      class="plain drop"
      aria-label="Remove step {visit.step + 1}"
      data-tip="Remove this visit"
      on.click={session.change(:remove_step(visit.step))}
    >
      <Icon name={icons.x}/>
    </button>
  </div>
}

// A visit's name opens a list of the booths that its incoming belt can be led to.
view BoothList(visit: Visit) {
  live plan = session.design.plan

  fn lead_to(booth: Size) {
    step = session.lead_belt(visit.step, booth)
    Window.focus("visit-{step}")
  }

  <menus.Menu
    id="visit-{visit.step}"
    class="plain lead"
    aria-label="{visit.title}, step {visit.step + 1}: lead its belt to a booth"
    data-tip="Lead its belt to a booth"
  >
    view label() {
      <span class="name">{visit.title}</span><Icon name={icons.chevron_down}/>
    }
    for booth in 0..@plan.booths.size {
      <menus.MenuItem on.click={lead_to(booth)}>
        if hands_over(@plan, visit.step, booth) {
          "Hand to {booth_name(@plan, booth)}"
        } else {
          "Stop first at {booth_name(@plan, booth)}"
        }
      </menus.MenuItem>
    }
  </menus.Menu>
}
