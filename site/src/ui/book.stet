// The notebook, as a sheet over the floor.
import icons { Icon }
import widgets/dialog
import widgets/tabs
import ../notebook { most_trials }
import ../trial { Trial, chart_top }
import ./comparison { Comparison }
import ./icon_button { IconButton }
import ./session
import ./trial_page { TrialPage }
import ./trials { Leaf }

pub view Book() {
  if trials.is_open { <OpenBook/> }
}

view OpenBook() {
  var compared: (Size?, Size?) = (none, none)

  <dialog.Dialog
    aria-label="Notebook"
    class="book"
    on.mount={session.interrupt(:help_or_notebook)}
    on.close={trials.close()}
  >
    <header>
      <h2>"Notebook"</h2>
      <tabs.Tabs
        id="leaves"
        aria-label="View"
        class="tabs"
        items={Leaf.all}
        selected={trials.leaf}
        on.select={trials.turn_to(value)}
      >
        view label(leaf) { {leaf.title} }
      </tabs.Tabs>
      <span class="count">"{trials.notebook.entries.size} of {most_trials} trials"</span>
      <IconButton label="Close the notebook" on.click={trials.close()}>
        <Icon name={icons.x}/>
      </IconButton>
    </header>
    <tabs.Panel id="leaves" class="leaves" key={trials.leaf}>
      match trials.leaf {
        :entries => <Entries/>
        :compare => <Comparison chosen={edit @compared}/>
      }
    </tabs.Panel>
  </dialog.Dialog>
}

view Entries() {
  live top = chart_top(trials.notebook.trials())

  <div class="entries" tabindex="-1">
    if trials.notebook.notice() is some(notice) {
      <p class="alert warning">
        <span>{notice}</span>
        <button class="small" on.click={trials.discard_damaged()}>"Discard what's damaged"</button>
      </p>
    }
    if trials.notebook.entries.is_empty() {
      <p class="empty">"No trials yet. “Try for five days” runs your design, and keeps it here."</p>
    }
    for entry in trials.notebook.entries key entry.trial.number {
      <Entry trial={entry.trial} top={@top}/>
    }
  </div>
}

view Entry(trial: Trial, top: Int) {
  live is_shown = trials.shown is some(number) and number == trial.number

  // On a phone the floor is at the top of the page, far from the button that opened the notebook.
  fn put_on_floor() {
    session.open_with(trial.lesson, trial.design)
    trials.close()
    Window.focus("floor")
    Window.scroll("html", 0, 0)
  }

  <TrialPage trial={trial} top={top} aria-current={@is_shown} tabindex="-1" autofocus={@is_shown}>
    <div class="actions">
      <button class="small" on.click={put_on_floor()}>"Put on the floor"</button>
      <IconButton label="Remove trial {trial.number}" on.click={trials.ask_to_remove(trial.number)}>
        <Icon name={icons.trash_2}/>
      </IconButton>
    </div>
  </TrialPage>
}
