import ./floor/design { sample }

test "a booth's head goes to the slot that it's working in, and only that slot lights up" {
  var factory = Factory(sample().plan, [1, 1, 1, 1, 1, 1])
  var motion = Motion(factory)
  factory.tip(1)
  while factory.jobs[0].step != 4 { factory.tick() }
  motion.follow(factory, 10_000)
  expect motion.heads[0] == 2 and motion.activity == [0, 0, 0, 0, 1]
}
