import ./lessons { Lesson }
import ./rules/factory { lu_kumar_line }

// The dryer is slower than the paint booth, so pencils with one coat heap up in front of it.
fn samples_after(seconds: Int) -> (Samples, Factory) {
  var factory = Factory(lu_kumar_line(:barest, :barest, 0), [1, 1, 1, 1, 1]), samples = Samples()
  factory.tip(300)
  for _ in 0..seconds {
    factory.tick()
    samples.watch(factory)
  }

  (samples, factory)
}

test "a sample sorts the waiting pencils by their coats" {
  (samples, factory) = samples_after(900)
  (bare, painted) =
    (factory.lanes[0].waiting.size, factory.waiting() - factory.lanes[0].waiting.size)
  expect bare == 75 and samples.all[2] == [bare, painted, 0, 0, 0, 0, 0, 0]
  expect samples.skyline(0)[2] == (288, bare + painted) and samples.skyline(1)[2] == (288, painted)
}

test "an old peak is forgotten" {
  expect samples_after(10 * 3600).0.peak() > 290
  expect samples_after(45 * 3600).0.peak() == 0 and samples_after(45 * 3600).0.all.size == 288
}

test "a sample tells all seven coats apart" {
  var factory = Factory(Lesson.seven_coats.design().plan, List.filled(22, 9)), samples = Samples()
  var most_seen = 0
  factory.tip(300)
  for _ in 0..4 * 3600 {
    factory.tick()
    samples.watch(factory)
    if factory.now % 300 != 0 { continue }

    // It sands, paints and dries in turn.
    var expected: Sample = [0; 8]
    for step in 0..21 { expected[(step + 1) / 3] += factory.lanes[step].waiting.size }
    expect samples.all.last() == expected
    most_seen = max(most_seen, expected[7])
  }

  expect most_seen > 0
}
