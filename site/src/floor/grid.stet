// The floor is a grid of cells, each as wide as a belt needs. x runs right and y runs down, and a
// cell's middle is at its whole coordinates.
import shading { Vec2, vec2 }

pub const columns = 52
pub const rows = 32

pub fn has_point(at: Vec2) -> Bool {
  -0.5 <= at.x <= F32(columns) - 0.5 and -0.5 <= at.y <= F32(rows) - 0.5
}

pub data Cell { x: Int, y: Int }

pub table Heading | dx: Int | dy: Int {
  east            | 1       | 0
  south           | 0       | 1
  west            | -1      | 0
  north           | 0       | -1
}

pub fn Heading.right(self) -> Heading { Heading.all[(Int(self) + 1) % 4] }
pub fn Heading.left(self) -> Heading { Heading.all[(Int(self) + 3) % 4] }
pub fn Heading.vector(self) -> Vec2 { vec2(F32(@dx), F32(@dy)) }

pub fn Cell.nearest(at: Vec2) -> Cell {
  Cell { x: at.x.round().to_int_clamped(-99, 999), y: at.y.round().to_int_clamped(-99, 999) }
}

pub fn Cell.center(self) -> Vec2 { vec2(F32(@x), F32(@y)) }
pub fn Cell.is_on_floor(self) -> Bool { 0 <= @x < columns and 0 <= @y < rows }
pub fn Cell.distance_to(self, other: Cell) -> Int { (@x - other.x).abs() + (@y - other.y).abs() }

pub fn Cell.toward(self, heading: Heading, cells: Int = 1) -> Cell {
  Cell { x: @x + heading.dx * cells, y: @y + heading.dy * cells }
}

// Where something stands, and which way pencils pass through it.
pub data Place { cell: Cell, heading: Heading = :east }

pub fn place(x: Int, y: Int, heading: Heading = :east) -> Place {
  Place { cell: Cell { x, y }, heading }
}

// A rectangle of cells, which includes both of these corners.
pub data Area { first: Cell, last: Cell }

pub fn Area.between(a: Cell, b: Cell) -> Area {
  Area {
    first: Cell { x: min(a.x, b.x), y: min(a.y, b.y) },
    last: Cell { x: max(a.x, b.x), y: max(a.y, b.y) },
  }
}

pub fn Area.overlaps(self, other: Area) -> Bool {
  @first.x <= other.last.x
    and other.first.x <= @last.x
    and @first.y <= other.last.y
    and other.first.y <= @last.y
}

pub fn Area.has(self, cell: Cell) -> Bool { @overlaps(Area { first: cell, last: cell }) }
pub fn Area.is_on_floor(self) -> Bool { @first.is_on_floor() and @last.is_on_floor() }
pub fn Area.center(self) -> Vec2 { (@first.center() + @last.center()) / 2 }

// How many cells away the area is, counting a diagonal as one.
pub fn Area.gap_to(self, cell: Cell) -> Int {
  max(max(@first.x - cell.x, cell.x - @last.x), max(@first.y - cell.y, cell.y - @last.y))
}

pub fn Area.cells(self) -> List<Cell> {
  var cells = List<Cell>()
  for y in @first.y..=@last.y {
    for x in @first.x..=@last.x { cells.push(Cell { x, y }) }
  }

  cells
}
