// What the tests of designs, worlds and trials share. The page's helpers are in ui/.
import ./floor/design { Design }
import ./floor/edits { Edit, Refusal, edited }
import ./floor/grid { place }
import ./lessons { Lesson }
import ./report { Report }
import ./rules/plan { Booth, Kind, Plan, Step, Work }
import ./trial { Figures, Run, Trial }
import ./trial_key
import ./world { World }

// ## Designs

pub fn design_after(take design: Design, changes: [Edit]) -> Design fails Refusal {
  for change in changes { design = edited(design, change) }
  design
}

// Each step's booth.
pub fn route_of(design: Design) -> List<Size> { design.plan.steps.map(step => step.booth) }

// Seven laps of four booths, which is as long as a route can be. Each takes the newest coat first.
pub fn longest_design(work: Work) -> Design {
  kinds = [Kind.sander, :paint, :dryer, :sander]
  Design {
    plan: Plan {
      booths: kinds.map(kind => Booth { kind, preference: :newest_coat }),
      steps: List.filled_by(28, k => Step { booth: k % 4, work: if k == 0 { work } else { 1 } }),
      pour_rate: 160,
    },
    places: [place(15, 8), place(37, 8), place(37, 24, :west), place(15, 24, :west)],
    hopper: place(3, 5),
    crate: place(26, 16),
  }
}

// ## Worlds

// The factory runs on through each edit in turn, as it does on the page.
pub fn make(edit world: World, changes: [Edit]) fails Refusal {
  for change in changes { world.redesign(edited(world.design, change)) }
}

// A time on the factory's clock. The hours go on past 24.
pub fn at(hour: Int, minute: Int, second: Int = 0) -> Int { hour * 3600 + minute * 60 + second }

pub fn run_to(edit world: World, time: Int) { world.advance(F64(time - world.factory.now)) }

// On belts and in booths, waiting, shipped, swept up, and poured in.
pub fn ledger_of(world: World) -> List<Int> {
  report = Report(world)
  [report.riding, report.waiting, report.shipped, report.swept, report.poured]
}

// ## Trials

pub fn figures_of(design: Design) -> Figures {
  var run = Run(design)
  for _ in 0..120 { run.pass_hour() }
  run.figures
}

// A trial that was never run, for the tests that don't go by a real one's figures.
pub fn made_up(number: Size, lesson: Lesson, design: Design) -> Trial {
  figures = Figures {
    peaks: [0; 120],
    shipped: [0; 5],
    quickest: 0,
    journeys: 0,
    fullest: 0,
    worked: List.filled(design.places.size, 0),
  }

  Trial { number, lesson, design, figures }
}

// The second lesson, which is poured at as many an hour as the trial's number.
pub fn poured_at(number: Size) -> Trial {
  made_up(number, :there_and_back, design_after(Lesson.there_and_back.design(), [:pour(number)]))
}

// The page saves trials under hashed keys, and once saved them under bare ones.
pub type KeyForm = hashed | bare

pub fn key_in(form: KeyForm, trial: Trial) -> Text {
  match form {
    :hashed => trial_key.of(trial)
    :bare => "{trial.number}"
  }
}
