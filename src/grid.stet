// Lists things by the square cells that they're in, so that what's near a spot is quick to find.
import ./geometry { Arc, Point, Rect }

// A column and a row.
pub type Cell = (Int, Int)

pub type Grid<T> { cell_size: F64, cells: Map<Cell, List<T>> }

pub fn new<T>(cell_size: F64) -> Grid<T> { Grid { cell_size, cells: Map() } }

// Lists an item in every cell that the area touches.
pub fn Grid.add<T: Copy + Owned>(edit self, item: T, area: Rect) {
  @edit_lists(area, (edit items) => items.push(item))
}

// The same, for an item that may be there already.
pub fn Grid.add_once<T: Copy + Equal + Owned>(edit self, item: T, area: Rect) {
  @edit_lists(area, (edit items) => { _ = items.push_unique(item) })
}

pub fn Grid.add_along<T: Copy + Owned>(edit self, item: T, arc: Arc) {
  for cell in @cells_along(arc) { @cells.get_or_insert(cell, []).push(item) }
}

pub fn Grid.in_cell(self, cell: Cell) -> [T] {
  items = @cells.get(cell) else return []
  items
}

// The items in the cell that has this point.
pub fn Grid.at(self, point: Point) -> [T] { @in_cell(@cell_of(point)) }

// Whether any item that's listed in a cell that the area touches is wanted.
pub fn Grid.any_in(self, area: Rect, is_wanted: fn(T) -> Bool) -> Bool {
  (low, high) = (@cell_of(area.low), @cell_of(area.high))
  for x in low.0..=high.0 {
    for y in low.1..=high.1 {
      if @in_cell((x, y)).any(item => is_wanted(item)) { return true }
    }
  }

  false
}

// The cells of points along an arc, so that all of the arc is within half a cell of one of them.
pub fn Grid.cells_along(self, arc: Arc) -> List<Cell> {
  var cells = arc.points(@cell_size).map(point => @cell_of(point))
  cells.dedup()
  cells
}

fn Grid.edit_lists(edit self, area: Rect, change: fn(edit List<T>)) {
  (low, high) = (@cell_of(area.low), @cell_of(area.high))
  for x in low.0..=high.0 {
    for y in low.1..=high.1 { change(edit @cells.get_or_insert((x, y), [])) }
  }
}

fn Grid.cell_of(self, point: Point) -> Cell {
  ((point.x / @cell_size).floor().to_int_clamped(), (point.y / @cell_size).floor().to_int_clamped())
}
