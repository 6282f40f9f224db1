// Each lesson has to behave as its blurb says.
import ./floor/router
import ./world { World }

// The most pencils that are waiting in each of several spells of twenty hours, after one barrow.
fn peaks(design: Design, spells: Size) -> List<Int> {
  var world = World(design), peaks = List.filled(spells, 0)
  world.tip_barrow()
  for quarter in 0..spells * 80 {
    world.advance(900.0)
    peaks[quarter / 80] = max(peaks[quarter / 80], world.factory.waiting())
  }

  peaks
}

fn overloaded(design: Design) -> List<Bool> {
  List.filled_by(design.places.size, booth => design.plan.is_overloaded(booth))
}

fn preferring(take design: Design, booths: [Size], preference: Preference) -> Design {
  for booth in booths { design.plan.booths[booth].preference = preference }
  design
}

test "every lesson fits on the floor, with no belt under a machine that it doesn't serve" {
  design = each(Lesson.all).design()
  expect design.has_room()
  for belt in router.route(design) {
    expect belt[2..belt.size - 2].all(cell => design.machine_at(cell) is none)
  }
}

test "the heaps keep growing, though every booth has time to spare" {
  set_time_limit(2m)
  design = each(seven_coats(), there_and_back(), fair_shares(), big_jobs_first())
  expect not overloaded(design).has(true)

  // One slosh can take longer than a spell, so this compares the first with the third.
  most = peaks(design, 3)
  expect most[0] > 500 and most[2] > most[0] * 13 / 10
}

test "preferences alone can calm each of them" {
  set_time_limit(2m)
  design = each(
    preferring(seven_coats(), [0, 1, 2], :quickest_job),
    preferring(there_and_back(), [1], :nearest_finished),
    preferring(preferring(fair_shares(), [1], :nearest_finished), [2], :quickest_job),
    preferring(big_jobs_first(), [0, 1, 2, 3, 4], :quickest_job),
  )
  expect peaks(design, 4)[3] < 60
}

test "the lessons that promise seven coats have them" {
  expect plan.coats_in(each(seven_coats(), big_jobs_first()).plan.recipe()) == 7
}

test "one booth has too much work, and handing one coat to the spare relieves it" {
  var design = too_much_work()
  expect overloaded(design) == [true, false, false, false]
  design.plan.steps[7].booth = 3
  expect not overloaded(design).has(true)
}
