// Two trials side by side, on one scale.
import ../trial { chart_top }
import ./trial_page { TrialPage }
import ./trials

// `chosen` has the numbers that the student has picked for the left and the right.
pub view Comparison(edit chosen: (Size?, Size?)) {
  if trials.notebook.pair(@chosen.0, @chosen.1) is some((first, second)) {
    (left, right, top) = (first.number, second.number, chart_top([first, second]))
    <div class="pair">
      <Picker side="left" chosen={left} other={right} on.choose={@chosen = (value, right)}/>
      <Picker side="right" chosen={right} other={left} on.choose={@chosen = (left, value)}/>
      <TrialPage class="side" trial={first} top={top}/>
      <TrialPage class="side" trial={second} top={top}/>
    </div>
  } else {
    <p class="empty">"It takes two trials to compare. Change something, and try that."</p>
  }
}

view Picker(side: Str, chosen: Size, other: Size, on.choose: Size) {
  <select aria-label="Trial on the {side}" value={chosen} on.change={on.choose(value)}>
    for entry in trials.notebook.entries key entry.trial.number {
      trial = entry.trial
      <option value={trial.number} disabled={trial.number == other}>
        "Trial {trial.number}: {trial.verdict().title}, {trial.lesson.title}"
      </option>
    }
  </select>
}
