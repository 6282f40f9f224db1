import ./grid { Cell }

fn spot(x: Int) -> Area { Area.between(Cell { x, y: 4 }, Cell { x: x + 2, y: 8 }) }

test "a stain spreads for as long as its booth starves" {
  var stains = Stains()
  stains.soak([], 100)
  expect stains.all.is_empty()
  stains.soak([spot(3)], 100)
  reach = stains.all[0].reach()
  stains.soak([spot(3)], 100)
  expect stains.all.size == 1 and stains.all[0].reach() > reach > 0
}

test "a stain stays and dries when its booth is moved" {
  var stains = Stains()
  stains.soak([spot(3)], 100)
  stains.soak([spot(9)], 50)
  expect stains.all == [
    Stain { under: spot(3), seconds: 100, is_wet: false },
    Stain { under: spot(9), seconds: 50, is_wet: true },
  ]
}

test "when there are too many stains, the faintest goes" {
  var stains = Stains()
  for x in 0..41 {
    stains.soak([spot(x)], if x == 7 { 1 } else { 9 })
  }

  expect stains.all.size == 40 and stains.all.all(stain => stain.seconds == 9)
}

test "on a full floor, two booths that starve in new places both leave stains that spread" {
  var stains = Stains()
  for x in 0..40 { stains.soak([spot(x)], F32(100 + x)) }
  for _ in 0..50 { stains.soak([spot(44), spot(48)], 6) }
  expect stains.all.filter(stain => stain.is_wet).map(stain => (stain.under, stain.seconds))
    == [(spot(44), 300), (spot(48), 300)]
  expect stains.all.size == 40 and not stains.all.any(stain => stain.under.first.x < 2)
}
