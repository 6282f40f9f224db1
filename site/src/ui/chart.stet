// The strip under the floor, which says how the factory is doing and charts its heaps.
import ../rules/plan { most_coats }
import ../samples { Samples, hours_kept, most_samples }
import ../scale
import ./session

const hours_per_mark = 6

pub view Chart() {
  live verdict = session.report.verdict

  <footer class="chart">
    // A screen reader is told of each new verdict, but not of each change to the sentence's figure.
    <p role="status">
      <strong class="verdict {@verdict.name}">{@verdict.title}</strong>
      <span aria-live="off">" {session.report.detail()}"</span>
    </p>
    <div class="figure">
      if session.hand.tool == :draw_belts {
        <p class="hint">
          "Drag from the hopper, through the booths, to the crate. Or click a booth to add a last step."
        </p>
      }
      <Heaps/>
    </div>
  </footer>
}

view Heaps() {
  live samples = session.report.samples
  live top = scale.top_for(@samples.peak())

  <div class="caption">
    <small>"Pencils waiting over the last {hours_kept} hours"</small>
    <Key/>
  </div>
  <div class="plot">
    <svg
      viewBox="1 0 {most_samples - 1} {@top}"
      preserveAspectRatio="none"
      role="img"
      aria-label="At most {@samples.peak()} pencils have been waiting, in samples five minutes apart"
    >
      // Each band is drawn down to the ground, and the deeper yellows cover its foot.
      for coats in 0..=most_coats {
        <polygon class="coat-{coats}" points={band(@samples, coats, @top)}/>
      }
    </svg>
    <small class="top">{@top.with_commas()}</small>
  </div>
  <div class="hours" aria-hidden="true">
    for ago in reverse 0..=hours_kept / hours_per_mark {
      <small>
        if ago == 0 { "now" } else { "{ago * hours_per_mark} h ago" }
      </small>
    }
  </div>
}

view Key() {
  <small class="key">
    "Coats"
    for coats in 0..=most_coats {
      " "
      <b class="coat-{coats}">
        if coats == 0 { "bare" } else { "{coats}" }
      </b>
    }
  </small>
}

fn band(samples: Samples, coats: Size, top: Int) -> Text {
  skyline = samples.skyline(coats)
  left = skyline.first()?.0 else most_samples
  points = skyline.map(((x, count)) => "{x},{top - count}").join(" ")
  "{left},{top} {points} {most_samples},{top}"
}
