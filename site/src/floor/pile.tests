import ./design { sample }
import ./grid

test "a heap lies behind its slot, and spreads as it grows" {
  pile = Pile.at_step(sample(), 2)
  expect pile.spot(0).at.x.round() == 22 and pile.spot(0).at.y.round() == 8
  expect List.filled_by(20, k => pile.spot(k).at.x).all(x => 19.5 < x < 22.1)
  expect List.filled_by(1000, k => pile.spot(k).at.x).count(x => x < 18) > 200
}

test "a booth's outer heaps lean away from each other" {
  expect Pile.at_step(sample(), 0).center(900).y < 5
  expect Pile.at_step(sample(), 4).center(900).y > 11
}

test "the biggest heap stays inside the walls" {
  pile = Pile { mouth: vec2(1, 1), heading: vec2(1, 0), lean: -1 }
  for index in 0..5000 { expect grid.Cell.nearest(pile.spot(index).at).is_on_floor() }
}
