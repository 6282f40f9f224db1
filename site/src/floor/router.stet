// Finds a way across the floor for each belt. Belts go round machines and keep to cells of their
// own, and cross each other only where that saves a long detour.
import ./design { Design, Machine, apron }
import ./grid { Cell, Heading, Place, columns, rows }

// What a belt pays for each cell, and on top of that for a turn or for being in something's way.
// Nothing is forbidden, so there's always a way, however crowded the floor is.
const cell_cost = 10
const turn_cost = 25
const crossing_cost = 70
const sharing_cost = 600
const machine_cost = 2000

// What lies in a cell. A belt that's `across` runs east or west, and one that's `down` doesn't.
type Ground = clear | across | down | corner | machine

// Returns each belt's cells, from the middle of one stop to the middle of the next. A spare booth,
// which no belt visits, makes no difference to them unless it stands on one.
pub fn route(design: Design) -> List<List<Cell>> {
  stops = design.stops()
  spares = design.machines().filter(machine => is_spare(design, machine))
  under_spares = spares.flat_map(spare => design.footprint(spare).body().cells())
  var ground = bare_ground(design), belts = List.filled(stops.size - 1, List<Cell>())

  // The short belts are laid first, so that the long ones wrap neatly around them.
  order = List
    .filled_by(belts.size, belt => belt)
    .sorted_by(belt => stops[belt].cell.distance_to(stops[belt + 1].cell))
  for belt in order {
    belts[belt] = find_way_round(ground, under_spares, stops[belt], stops[belt + 1])
    lay(edit ground, belts[belt])
  }

  belts
}

fn index_of(cell: Cell) -> Int { cell.y * columns + cell.x }

fn is_spare(design: Design, machine: Machine) -> Bool {
  machine is :booth(booth) and design.plan.visits(booth).is_empty()
}

// The floor with the machines that are in use, and their aprons set aside.
fn bare_ground(design: Design) -> List<Ground> {
  var ground = List.filled(columns * rows, Ground.clear)
  for stop in design.stops() {
    for along in -apron..=apron {
      ground[index_of(stop.cell.toward(stop.heading, along))] = :corner
    }
  }

  for machine in design.machines() {
    if is_spare(design, machine) { continue }
    for cell in design.footprint(machine).body().cells() { ground[index_of(cell)] = :machine }
  }

  ground
}

fn lay(edit ground: [Ground], belt: [Cell]) {
  for k in 1..belt.size - 1 {
    edit here = ground[index_of(belt[k])]
    if here == :machine { continue }
    here = if here != :clear {
      :corner
    } else if belt[k - 1].y == belt[k + 1].y {
      :across
    } else if belt[k - 1].x == belt[k + 1].x {
      :down
    } else {
      :corner
    }
  }
}

table toll(ground: Ground, heading: Heading) -> Int {
  :clear   | _                => 0
  :across  | :north or :south => crossing_cost
  :down    | :east or :west   => crossing_cost
  :machine | _                => machine_cost
  _        | _                => sharing_cost
}

// A way that the search has found to a place. `came_from` is the key of the place before, and
// `estimate` is the least that a whole belt could cost if it began this way.
data Lead { at: Place, came_from: Int, cost: Int, estimate: Int }

fn key_of(at: Place) -> Int { index_of(at.cell) * 4 + Int(at.heading) }

fn is_cheaper(a: Lead, b: Lead) -> Bool { a.estimate < b.estimate }

// This leaves no ties, so which of two equal ways is found can't depend on a cell that's on
// neither.
fn is_strictly_first(a: Lead, b: Lead) -> Bool {
  (a.estimate, a.cost, key_of(a.at)) < (b.estimate, b.cost, key_of(b.at))
}

// Anything that a search by cost alone comes across can tip a tie, even far from the way that it
// finds. So that search isn't shown the spares, and a belt that runs into one is found again.
fn find_way_round(ground: [Ground], under_spares: [Cell], from: Place, to: Place) -> List<Cell> {
  way = find_way(ground, from, to, is_cheaper)
  if not way.any(cell => under_spares.has(cell)) { return way }
  var crowded: List<Ground> = ground
  for cell in under_spares { crowded[index_of(cell)] = :machine }
  find_way(crowded, from, to, is_strictly_first)
}

// An A* search, from the end of one apron to the start of the other.
fn find_way(
  ground: [Ground],
  from: Place,
  to: Place,
  goes_first: fn(Lead, Lead) -> Bool,
) -> List<Cell> {
  start = Place { ..from, cell: from.cell.toward(from.heading, apron) }
  goal = Place { ..to, cell: to.cell.toward(to.heading, 1 - apron) }
  first = Lead { at: start, came_from: key_of(start), cost: 0, estimate: 0 }
  var best = List<Lead?>.filled(ground.size * 4, none), leads = Heap<Lead>()
  best[key_of(start)] = first
  var lead = first
  while lead.at != goal {
    for heading in [lead.at.heading, lead.at.heading.left(), lead.at.heading.right()] {
      next = lead.extended(ground, heading, goal) else continue
      if best[key_of(next.at)] is some(known) and known.cost <= next.cost { continue }
      best[key_of(next.at)] = next
      leads.push(next, goes_first)
    }

    lead = leads.pop(goes_first) else panic("a belt can reach every cell")
  }

  straight_from(from) + trace_back(best, goal) + straight_from(goal)[1..]
}

fn Lead.extended(self, ground: [Ground], heading: Heading, goal: Place) -> Lead? {
  cell = @at.cell.toward(heading)
  if not cell.is_on_floor() { return none }
  turning = if heading == @at.heading { 0 } else { turn_cost }
  cost = @cost + cell_cost + turning + toll(ground[index_of(cell)], heading)
  Lead {
    at: Place { cell, heading },
    came_from: key_of(@at),
    cost,
    estimate: cost
      + cell.distance_to(goal.cell) * cell_cost
      + fewest_turns(heading, goal.heading) * turn_cost,
  }
}

fn fewest_turns(from: Heading, to: Heading) -> Int { 1 - from.dx * to.dx - from.dy * to.dy }

fn straight_from(at: Place) -> List<Cell> {
  List.filled_by(apron, along => at.cell.toward(at.heading, along))
}

fn trace_back(best: [Lead?], goal: Place) -> List<Cell> {
  var cells = List<Cell>(), key = key_of(goal)
  while best[key] is some(lead) {
    cells.push(lead.at.cell)
    if lead.came_from == key { break }
    key = lead.came_from
  }

  cells.reversed()
}
