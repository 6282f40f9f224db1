// The panel's buttons for starting a trial and opening the notebook.
import icons { Icon }
import ../trial { hours, hours_per_day }
import ./session
import ./trials

pub view TrialButtons() {
  live is_running = trials.try_design.running
  live day = min(trials.hours_run, hours - 1) / hours_per_day + 1

  <div class="buttons">
    // It isn't disabled outright, since it would then lose the focus.
    <button
      class="try"
      aria-disabled={@is_running}
      on.click={trials.try_design(session.lesson, session.design)}
    >
      <Icon name={icons.flask_conical}/>
      if @is_running { "Trying day {@day} of 5" } else { "Try for five days" }
    </button>
    if @is_running {
      <progress aria-label="Hours tried" max={hours} value={trials.hours_run}></progress>
    }
    <button class="open" on.click={trials.open()}>
      <Icon name={icons.notebook_text}/>"Notebook"
    </button>
  </div>
}
