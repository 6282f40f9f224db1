import ./factory { there_and_back }
import ./plan { PourRate }

// The booths that are starved after this many seconds, if the belt to the dryer takes `delay`.
fn starved_after(
  seconds: Int,
  pour_rate: PourRate,
  delay: Size = 1,
  tipped: Size = 0,
) -> List<Size> {
  var factory = Factory(there_and_back(:barest, :barest, pour_rate), [1, delay, 1, 1, 9999])
  var hunger = Hunger(factory)
  factory.tip(tipped)
  for _ in 0..seconds {
    factory.tick()
    hunger.watch(factory)
  }

  hunger.starved_booths(factory)
}

test "a booth is starved after four idle minutes" {
  expect starved_after(239, 0, delay: 999, tipped: 1) == []
  expect starved_after(240, 0, delay: 999, tipped: 1) == [1]
}

test "scraps of work don't keep a booth from starving, and steady work ends it" {
  expect starved_after(900, 100, delay: 999) == [0, 1]
  expect starved_after(1500, 100, delay: 999) == []
}

test "a booth with time to spare isn't starved" { expect starved_after(7200, each(50, 20)) == [] }

test "a booth that no pencil needs isn't starved" { expect starved_after(999, 0, tipped: 1) == [] }
