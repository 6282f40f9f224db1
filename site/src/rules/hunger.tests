import ./factory { lu_kumar_line }
import ./plan { Booth, Plan, PourRate, Step, Work }

// The booths that are starved after this many seconds, if the belt to the dryer takes `delay`.
fn starved_after(
  seconds: Int,
  pour_rate: PourRate,
  delay: Size = 1,
  tipped: Size = 0,
) -> List<Size> {
  var factory = Factory(lu_kumar_line(:barest, :barest, pour_rate), [1, delay, 1, 1, 9999])
  var hunger = Hunger(factory)
  factory.tip(tipped)
  for _ in 0..seconds {
    factory.tick()
    hunger.watch(factory)
  }

  hunger.starved_booths(factory)
}

test "a booth is starved after four idle minutes" {
  expect starved_after(239, 0, delay: 999, tipped: 1) == []
  expect starved_after(240, 0, delay: 999, tipped: 1) == [1]
}

test "scraps of work don't keep a booth from starving, and steady work ends it" {
  expect starved_after(900, 100, delay: 999) == [0, 1]
  expect starved_after(1500, 100, delay: 999) == []
}

test "a booth with time to spare isn't starved" { expect starved_after(7200, each(50, 20)) == [] }

test "a booth that no pencil needs isn't starved" { expect starved_after(999, 0, tipped: 1) == [] }

// Only one of nine booths has a belt. At 100 pencils an hour, 36 seconds of
// work is a full load.
fn one_of_nine(booth: Size, work: Work, pour_rate: PourRate) -> Plan {
  Plan { booths: List.filled(9, Booth { kind: :dryer }), steps: [Step { booth, work }], pour_rate }
}

test "any booth starves on a quarter of its own load, and not on two fifths" {
  (booth, work) = (each(0, 4, 8), each(36, 18))
  (rate, is_starved) = each((25, true), (40, false))

  // Hunger is told of a factory whose plan calls for the full pour, but which gets only some of it.
  var factory = Factory(one_of_nine(booth, work, 0), [999, 1]), hunger = Hunger(factory)
  for second in 0..7200 {
    if second % (3600 / rate) == 0 { factory.tip(1) }
    factory.tick()
    var told = copy factory
    told.replan(one_of_nine(booth, work, 100), [999, 1], List.filled_by(9, k => some(k)))
    hunger.watch(told)
  }

  expect hunger.starved_booths(factory).has(booth) == is_starved
}

test "however long a booth has starved, a minute of work at full load ends it" {
  var factory = Factory(one_of_nine(8, 36, 100), [3000, 1]), hunger = Hunger(factory)
  factory.tip(9)
  var last_starved = 0
  for _ in 0..3200 {
    factory.tick()
    hunger.watch(factory)
    if hunger.starved_booths(factory) == [8] { last_starved = factory.now }
  }

  // The first pencil reaches it at 3,001.
  expect last_starved == 3060
}

test "a booth that's new hasn't starved yet" {
  var factory = Factory(one_of_nine(0, 36, 100), [3000, 1]), hunger = Hunger(factory)
  for _ in 0..999 {
    factory.tick()
    hunger.watch(factory)
  }

  expect hunger.starved_booths(factory) == [0]
  hunger.renumber(List.filled(9, none))
  expect hunger.starved_booths(factory) == []
}

test "a booth that gets every pencil of a slow pour isn't starved between them" {
  rate: PourRate = each(1, 5, 10)
  for seconds in 7200..10_800 by 200 { expect starved_after(seconds, rate, delay: 3000) == [] }
}

// A sander feeds a dryer. The belt between them is long, so some pencil always needs the dryer.
fn two_in_a_row(works: [Work; 2], pour_rate: PourRate) -> Factory {
  booths: List<Booth> = [Booth { kind: :sander }, Booth { kind: :dryer }]
  steps = List.filled_by(2, booth => Step { booth, work: works[booth] })
  Factory(Plan { booths, steps, pour_rate }, [1, 4000, 1])
}

test "at any pour, a booth that gets all of its work is never starved" (works: [Work; 2]) {
  set_time_limit(2m)
  rate: PourRate = each(1, 2, 7, 14, 29, 30, 31, 90, 160)
  var factory = two_in_a_row(works, rate), hunger = Hunger(factory)
  if factory.plan.is_overloaded(0) { return }
  for _ in 0..16_000 {
    factory.tick()
    hunger.watch(factory)

    // By then the first pencil has come through, even at one an hour.
    if factory.now > 8000 { expect hunger.starved_booths(factory) == [] }
  }
}

test "at any pour, a booth that gets nothing while a heap waits is starved within five minutes" {
  var factory = two_in_a_row([40, 1], each(0..=160)), hunger = Hunger(factory)
  factory.tip(300)
  for _ in 0..300 {
    factory.tick()
    hunger.watch(factory)
  }

  expect hunger.starved_booths(factory) == [1]
}

// At a pour of 2 an hour, it takes an hour to starve. The first pencil comes after half an hour.
test "at a slow pour too, the wait for the first pencil doesn't count" {
  expect starved_after(1800 + 3598, 2, delay: 9999) == []
  expect starved_after(1800 + 3599, 2, delay: 9999) == [1]
}

// ## Cleaning

// The seconds of its first two hours at which a dryer was starved. It's cleaned from 3,600 to
// 4,200.
fn starved_seconds(belt: Size) -> List<Int> {
  booths: List<Booth> = [Booth { kind: :dryer, cleaning: 10 }]
  plan = Plan { booths, steps: [Step { booth: 0, work: 20 }], pour_rate: 100 }
  var factory = Factory(plan, [belt, 1]), hunger = Hunger(factory), seconds = List<Int>()
  for _ in 0..7200 {
    factory.tick()
    hunger.watch(factory)
    if hunger.starved_booths(factory) == [0] { seconds.push(factory.now) }
  }

  seconds
}

test "being cleaned doesn't starve a booth" { expect starved_seconds(belt: 50) == [] }

test "a booth that gets nothing is starved before and after its cleaning, but not during it" {
  seconds = starved_seconds(belt: 9999)
  expect seconds.has(3599) and seconds.has(4200) and not seconds.any(it => 3600 <= it < 4200)
}

test "however long it's cleaned for, a booth that gets all of its work is never starved" (
  work: Work,
  rate: PourRate,
) {
  set_time_limit(2m)
  booths: List<Booth> = [Booth { kind: :dryer, cleaning: each(1, 12, 30) }]
  var factory =
    Factory(Plan { booths, steps: [Step { booth: 0, work }], pour_rate: rate }, [4000, 1])
  var hunger = Hunger(factory)
  for _ in 0..20_000 {
    factory.tick()
    hunger.watch(factory)
    if factory.now > 12_000 { expect hunger.starved_booths(factory) == [] }
  }
}
