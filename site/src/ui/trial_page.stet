// One trial, as the notebook shows it.
import fields
import extra/data_table
import ../names { booth_name, visits_to }
import ../rules/plan { Plan }
import ../trial { Figures, Trial, days, hours }

// `top` is the top of its chart's scale. `children` go at the end of its heading.
pub view TrialPage(trial: Trial, top: Int, children: view(), ...article) {
  live verdict = trial.verdict()

  <article class="trial" aria-label="Trial {trial.number}" ...>
    <header>
      <h3>"Trial {trial.number}"</h3>
      <strong class="verdict {@verdict.name}">{@verdict.title}</strong>
      <p class="setting">
        <span>{trial.lesson.label()}</span>
        " "
        <span>"Pour {trial.design.plan.pour_rate} an hour"</span>
      </p>
      children()
    </header>
    <Waves figures={trial.figures} top={top}/>
    <Days number={trial.number} figures={trial.figures}/>
    <Journey figures={trial.figures}/>
    <Booths trial={trial}/>
  </article>
}

view Waves(figures: Figures, top: Int) {
  live skyline = List.filled_by(hours, hour => "{hour}.5,{top - figures.peaks[hour]}").join(" ")
  live edge = "0,{top - figures.peaks[0]} {@skyline} {hours},{top - figures.peaks[hours - 1]}"

  <figure class="waves">
    <figcaption>"Pencils waiting"</figcaption>
    <div class="plot">
      <svg
        viewBox="0 0 {hours} {top}"
        preserveAspectRatio="none"
        role="img"
        aria-label="The most pencils waiting in each hour, on a scale of {top.with_commas()}"
      >
        <polygon points="0,{top} {@edge} {hours},{top}"/>
        <polyline points={@edge}/>
      </svg>
      <small class="scale">{top.with_commas()}</small>
    </div>
    <div class="axis" aria-hidden="true">
      for day in 1..=days { <small><span class="word">"Day "</span>"{day}"</small> }
    </div>
  </figure>
}

data Day { day: Int, waiting: Int, shipped: Int }
Day is fields.Fields

view Days(number: Size, figures: Figures) {
  live rows = List.filled_by(days, k => Day {
    day: k + 1,
    waiting: figures.most_waiting(k),
    shipped: figures.shipped[k],
  })

  live columns = [
    data_table.column("day", "Day", sortable: false),
    data_table.column("waiting", "Most waiting", sortable: false),
    data_table.column("shipped", "Shipped", sortable: false),
  ]
  live table = data_table.table(@rows, row => "{row.day}", @columns)

  <data_table.Table table={@table} label="The days of trial {number}" cards={false} class="days">
    view cell(row, field) {
      match field {
        "waiting" => "{row.waiting.with_commas()}"
        "shipped" => "{row.shipped.with_commas()}"
        else => "{row.day}"
      }
    }
  </data_table.Table>
}

view Journey(figures: Figures) {
  <dl class="journey">
    <div>
      <dt>"Hopper to crate, day 5"</dt>
      <dd>
        if figures.mean_minutes() is some(mean) { "{mean.with_commas()} min" } else { "–" }
      </dd>
    </div>
    <div>
      <dt>"With no waiting"</dt>
      <dd>"{figures.quickest_minutes().with_commas()} min"</dd>
    </div>
  </dl>
}

view Booths(trial: Trial) {
  live plan = trial.design.plan

  <ul class="booths" aria-label="Booths">
    for booth in 0..@plan.booths.size {
      (worked, load) = (trial.figures.worked_percent(booth), @plan.load_percent(booth))
      cleaning = @plan.booths[booth].cleaning
      <li class.overloaded={@plan.is_overloaded(booth)}>
        <span class="name">
          <b>{booth_name(@plan, booth)}</b>
          if @plan.is_overloaded(booth) { " " <em class="flag">"Too much work"</em> }
        </span>
        <small class="preference">{preference_of(@plan, booth)}</small>
        if cleaning > 0 {
          <small class="cleaned">"Cleaned {cleaning} min an hour"</small>
        }
        <span
          class="gauge"
          style.--worked="{worked}%"
          style.--load="{min(load, 100)}%"
          style.--cleaning="{cleaning}"
        ></span>
        <small class="shares">
          <span>"Worked {worked}% of day 5"</span>" "<span class="load">"Load {load}%"</span>
        </small>
      </li>
    }
  </ul>
}

// Two trials may differ in nothing but a booth's own order, so that's spelled out.
fn preference_of(plan: Plan, booth: Size) -> Text {
  (preference, visits) = (plan.booths[booth].preference, visits_to(plan, booth))
  if preference != :own_order or visits.is_empty() { return preference.title }
  "{preference.title}: {visits.map(visit => copy visit.title).join(", ")}"
}
