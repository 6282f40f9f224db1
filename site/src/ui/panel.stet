// The panel beside the floor, with the lesson, the pour and the ledger.
import icons { Icon }
import ../lessons { Lesson, blurb }
import ../rules/plan { most_pour_rate }
import ../world { barrow }
import ./icon_button { IconButton }
import ./inspector { Inspector }
import ./session
import ./trial_buttons { TrialButtons }

pub view Panel() {
  <aside>
    <h1>"Seven Coats of Yellow"</h1>
    <Lessons/>
    <section><Inspector/></section>
    <Pour/>
    <Ledger/>
  </aside>
}

view Lessons() {
  <section class="stack">
    <div class="picker">
      <select aria-label="Lesson" value={session.lesson} on.change={session.open(value)}>
        for lesson in Lesson.all {
          <option value={lesson.name}>{lesson.label()}</option>
        }
      </select>
      <IconButton label="Start over" on.click={session.open(session.lesson)}>
        <Icon name={icons.rotate_ccw}/>
      </IconButton>
    </div>
    <p class="blurb">{blurb(session.lesson)}</p>
    <TrialButtons/>
  </section>
}

view Pour() {
  live rate = session.design.plan.pour_rate

  <section class="stack">
    <h2>"Bare cedar" <output class="rate">"{@rate} an hour"</output></h2>
    <input
      type="range"
      aria-label="Pencils an hour"
      min="0"
      max={most_pour_rate}
      value={@rate}
      on.input={session.change(:pour(value))}
    />
    <button class="primary" on.click={session.tip_barrow()}>"Tip in a barrow of {barrow}"</button>
  </section>
}

view Ledger() {
  <section>
    <dl class="ledger">
      <Entry title="On belts and in booths" count={session.report.riding}/>
      <Entry title="Waiting in heaps" count={session.report.waiting}/>
      <Entry title="Shipped" count={session.report.shipped}/>
      <Entry title="Swept up after changes" count={session.report.swept}/>
      <Entry title="Poured in" count={session.report.poured}/>
    </dl>
  </section>
}

view Entry(title: Str, count: Int) {
  <div><dt>{title}</dt><dd>{count.with_commas()}</dd></div>
}
