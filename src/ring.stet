// The ring's measurements, and the fixtures that every act has. Everything is a whole number.
//
// Props sit on cells, which are the size of a terminal's characters. Tumblers move in finer units,
// which are square. Both count from the bottom left corner, so up is positive.

pub const columns = 80
pub const rows = 19
pub const cell_width = 16
pub const cell_height = 32

pub const width = columns * cell_width

// The highest that a tumbler's feet can go. A tumbler is two rows tall.
pub const roof = (rows - 2) * cell_height

// The net spans the whole ring, below every prop.
pub const net_row = 1
pub const net_height = net_row * cell_height

pub const ladder_top = Cell { column: 14, row: 11 }
pub const seesaw_pivot = Cell { column: 40, row: 3 }

// How many columns the seesaw's board reaches to each side of its pivot.
pub const seesaw_reach = 6

pub type Column = Int where 0 <= it < columns
pub type Row = Int where 0 <= it < rows
pub data Cell { column: Column, row: Row }

// A cell that's low enough to stand on.
pub type Perch = Cell where (it.row + 1) * cell_height <= roof

pub type X = Int where 0 <= it < width
pub type Y = Int where 0 <= it <= roof

// Where a tumbler's feet are. It can't be outside the tent.
pub data Point { x: X, y: Y }

pub fn Cell.middle_x(self) -> X { @column * cell_width + cell_width / 2 }
pub fn Cell.middle_y(self) -> Int { @row * cell_height + cell_height / 2 }
pub fn Cell.top(self) -> Int { (@row + 1) * cell_height }

// A rectangle of cells, which includes its edges.
pub data Area { left: Int, right: Int, bottom: Int, top: Int }

pub fn Cell.surroundings(self, sideways: u8, below: u8, above: u8) -> Area {
  Area {
    left: @column - sideways,
    right: @column + sideways,
    bottom: @row - below,
    top: @row + above,
  }
}

pub fn Area.has(self, cell: Cell) -> Bool {
  @left <= cell.column <= @right and @bottom <= cell.row <= @top
}

pub fn Area.encloses(self, other: Area) -> Bool {
  @left <= other.left and other.right <= @right and @bottom <= other.bottom and other.top <= @top
}

spec fn Area.is_empty(self) -> Bool { @left > @right or @bottom > @top }

pub fn Area.overlaps(self, other: Area) -> Bool {
  claim every cell: Cell {
    if @has(cell) and other.has(cell) { result }
  }

  // Areas that aren't empty overlap only if they share a column and a row.
  claim if result and not @is_empty() and not other.is_empty() {
    max(@left, other.left) <= min(@right, other.right)
      and max(@bottom, other.bottom) <= min(@top, other.top)
  }

  @left <= other.right and other.left <= @right and @bottom <= other.top and other.bottom <= @top
}
