// The notebook, as a sheet over the floor.
import icons { Icon }
import widgets/dialog
import ../notebook { most_trials }
import ../trial { Trial }
import ./icon_button { IconButton }
import ./trials

pub view Book() {
  if trials.is_open {
    <dialog.Dialog aria-label="Notebook" class="book" on.close={trials.close()}>
      <header>
        <h2>"Notebook"</h2>
        <span class="count">"{trials.notebook.trials.size} of {most_trials} trials"</span>
        <IconButton label="Close the notebook" on.click={trials.close()}>
          <Icon name={icons.x}/>
        </IconButton>
      </header>
      <div class="leaves"><Entries/></div>
    </dialog.Dialog>
  }
}

view Entries() {
  if trials.notebook.trials.is_empty() {
    <p class="empty">"No trials yet. “Try for five days” runs your design, and keeps it here."</p>
  }
  for trial in trials.notebook.trials key trial.number {
    <Entry trial={trial}/>
  }
}

view Entry(trial: Trial) {
  live is_shown = trials.shown is some(number) and number == trial.number

  <article
    aria-label="Trial {trial.number}"
    aria-current={@is_shown}
    tabindex="-1"
    autofocus={@is_shown}
  >
    <h3>"Trial {trial.number}"</h3>
    <strong class="verdict">{trial.verdict().title}</strong>
  </article>
}
