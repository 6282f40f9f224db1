// The keyboard's shortcuts, and the sheet that explains the factory.
import widgets/dialog
import widgets/shortcuts { Command }
import ../floor/grid { Heading }
import ./session
import ./trials

type Action =
  | pause
  | arrange
  | draw_belts
  | tip_barrow
  | select_next
  | turn
  | nudge(Heading)
  | mop
  | try_design
  | notebook
  | undo
  | redo
  | help

const commands: List<Command<Action>> = [
  Command { id: :pause, label: "Pause or carry on", keys: "p" },
  Command { id: :tip_barrow, label: "Tip in a barrow of cedar", keys: "b" },
  Command { id: :arrange, label: "Arrange", keys: "a" },
  Command { id: :draw_belts, label: "Draw belts", keys: "d" },
  Command { id: :select_next, label: "Select the next machine", keys: "n" },
  Command { id: :turn, label: "Turn the selected machine", keys: "t" },
  Command { id: :nudge(:west), label: "Move it left", keys: "shift+left" },
  Command { id: :nudge(:east), label: "Move it right", keys: "shift+right" },
  Command { id: :nudge(:north), label: "Move it up", keys: "shift+up" },
  Command { id: :nudge(:south), label: "Move it down", keys: "shift+down" },
  Command { id: :mop, label: "Mop the floor", keys: "m" },
  Command { id: :try_design, label: "Try for five days", keys: "f" },
  Command { id: :notebook, label: "Open the notebook", keys: "o" },
  Command { id: :undo, label: "Undo", keys: "mod+z" },
  Command { id: :redo, label: "Redo", keys: "mod+shift+z" },
  Command { id: :help, label: "How it works", keys: "?" },
]

var listener = shortcuts.Listener()
var shows_help = false

pub fn show_help() {
  session.interrupt(:help_or_notebook)
  @shows_help = true
}

pub fn press(event: KeyEvent) {
  pressed = @listener.press(event, commands) else return
  match pressed {
    :pause => session.toggle_pause()
    :arrange => session.pick_up(:arrange)
    :draw_belts => session.pick_up(:draw_belts)
    :tip_barrow => session.tip_barrow()
    :select_next => session.select_next()
    :turn => session.change(:turn(session.selected else return))
    :nudge(heading) => session.change(:nudge(session.selected else return, heading))
    :mop => session.mop()
    :try_design => trials.try_design(session.lesson, session.design)
    :notebook => trials.open()
    :undo => session.undo()
    :redo => session.redo()
    :help => show_help()
  }
}

pub view Help() {
  if @shows_help {
    <dialog.Dialog aria-label="How it works" class="help" on.close={@shows_help = false}>
      // The sheet can be taller than the window, and it opens wherever the focus is.
      <h2 tabindex="-1" autofocus>"How it works"</h2>
      <p>
        "Every pencil follows the same belts, and comes back to the same booths. A booth works on "
        "one pencil at a time, and when it's free it takes the one that it likes best. The others "
        "wait in heaps, one for each visit."
      </p>
      <p>
        "A booth's " <b>"load"</b> " is the share of its time that the steady pour asks for. Over "
        "100%, it's ringed with stripes. But a factory can choke well below that, because a booth "
        "that's busy with its favorites can starve another, and that time is lost for good. The "
        "floor turns " <b>"violet"</b> " where it happens."
      </p>
      <p>
        "Give a booth minutes of " <b>"cleaning"</b> ", and as each hour strikes it finishes the "
        "pencil in hand and stops for that long, so its load is then a share of the time that's left."
      </p>
      <p>
        "Drag a machine to move it, or drag a belt onto a booth to send pencils there. A visit's "
        "name, in its booth's panel, opens a list of booths that does the same. If the steps "
        "change, the pencils that are already past the change are swept up. Scroll or pinch to zoom."
      </p>
      <p>
        "A cure can look like a failure for days. " <b>"Try for five days"</b> " runs your design "
        "out of sight, from an empty floor with one barrow, while you carry on. Its verdict goes by "
        "the fifth day: Overloaded if a booth is, Choked if the floor held over 4,850 pencils, "
        "Sloshing if 150 or more waited at once, or else Calm. A booth that worked much less than "
        "its load wasn't getting its pencils, or was stopped for cleaning."
      </p>
      <p>
        "The " <b>"notebook"</b> " keeps 20 trials in this browser, even after a reload, so trying "
        "a design is how to keep it. Compare sets any two side by side, on one scale. Put on the "
        "floor opens a trial's lesson afresh with its design, and Undo takes you back."
      </p>
      <shortcuts.Sheet class="keys" commands={commands}/>
      <button class="primary" on.click={@shows_help = false}>"Back to the floor"</button>
    </dialog.Dialog>
  }
}
