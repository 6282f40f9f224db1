// What the page calls each booth and each visit.
import ./rules/plan { Plan, coats_in }

// A booth has a number only if there are others of its kind.
pub fn booth_name(plan: Plan, booth: Size) -> Text {
  kind = plan.booths[booth].kind
  if plan.booths.count(other => other.kind == kind) == 1 { return kind.title }
  "{kind.title} {plan.booths[..=booth].count(other => other.kind == kind)}"
}

// One of a booth's steps. `coats` is how many the pencils have as they arrive for it.
pub data Visit { step: Size, title: Text, coats: Size }

// They're in the booth's own order if it has one, and otherwise in the route's.
pub fn visits_to(plan: Plan, booth: Size) -> List<Visit> {
  recipe = plan.recipe()
  plan.listed_visits(booth).map(step => {
    coats = coats_in(recipe[..step])
    surface = if coats == 0 { "cedar" } else { "coat {coats}" }
    title = match recipe[step] {
      :coat(number) => "Coat {number}"
      :drying => "Dry {surface}"
      :sanding => "Sand {surface}"
    }

    Visit { step, title, coats }
  })
}
