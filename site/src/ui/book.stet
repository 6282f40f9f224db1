// The notebook, as a sheet over the floor.
import icons { Icon }
import widgets/dialog
import ../notebook { most_trials }
import ../trial { Trial, chart_top }
import ./icon_button { IconButton }
import ./trial_page { TrialPage }
import ./trials

pub view Book() {
  if trials.is_open {
    <dialog.Dialog aria-label="Notebook" class="book" on.close={trials.close()}>
      <header>
        <h2>"Notebook"</h2>
        <span class="count">"{trials.notebook.trials.size} of {most_trials} trials"</span>
        <IconButton label="Close the notebook" on.click={trials.close()}>
          <Icon name={icons.x}/>
        </IconButton>
      </header>
      <div class="leaves"><Entries/></div>
    </dialog.Dialog>
  }
}

view Entries() {
  live top = chart_top(trials.notebook.trials)

  <div class="entries">
    if trials.notebook.trials.is_empty() {
      <p class="empty">"No trials yet. “Try for five days” runs your design, and keeps it here."</p>
    }
    for trial in trials.notebook.trials key trial.number {
      <Entry trial={trial} top={@top}/>
    }
  </div>
}

view Entry(trial: Trial, top: Int) {
  live is_shown = trials.shown is some(number) and number == trial.number

  <TrialPage trial={trial} top={top} aria-current={@is_shown} tabindex="-1" autofocus={@is_shown}/>
}
