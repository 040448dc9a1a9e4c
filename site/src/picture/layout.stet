// Where the reef goes on the canvas. Lengths here are in CSS pixels.
import ../rules/grid { Spot }

pub data Point { x: F64 = 0.0, y: F64 = 0.0 }
pub data Area { left: F64, top: F64, width: F64, height: F64 }

// The room that's kept round the rocks, in tiles. The depth gauge and the marks go at the sides.
const side_room = 1.0
const end_room = 0.35
const largest_tile = 128.0

// A tile is the square that one rock stands in, and `grid` is all of the tiles.
pub data Layout {
  width: F64,
  height: F64,
  board: Area,
  grid: Area,
  tile: F64,
  columns: Int,
  rows: Int,
}

// Centers the largest grid that fits in the board, which is a part of a canvas of the given size.
pub fn Layout.new(width: F64, height: F64, board: Area, columns: Int, rows: Int) -> Layout {
  across = board.width / (F64(columns) + 2.0 * side_room)
  down = board.height / (F64(rows) + 2.0 * end_room)
  tile = min(across, down).floor().clamp(8.0, largest_tile)
  grid = Area {
    left: board.left + (board.width - tile * F64(columns)) / 2.0,
    top: board.top + (board.height - tile * F64(rows)) / 2.0,
    width: tile * F64(columns),
    height: tile * F64(rows),
  }

  Layout { width, height, board, grid, tile, columns, rows }
}

pub fn Layout.center(self, spot: Spot) -> Point {
  Point {
    x: @grid.left + (F64(spot.column) + 0.5) * @tile,
    y: @grid.top + (F64(spot.row) + 0.5) * @tile,
  }
}

pub fn Point.plus(self, step: Point, times: F64) -> Point {
  Point { x: @x + step.x * times, y: @y + step.y * times }
}

pub fn Area.right(self) -> F64 { @left + @width }

pub fn Area.bottom(self) -> F64 { @top + @height }

test "the grid is centered in the board, with room at its sides" {
  board = Area { left: 100.0, top: 50.0, width: 500.0, height: 600.0 }
  layout = Layout(800.0, 700.0, board, 3, 2)
  expect layout.tile == 100.0
  expect layout.center(Spot { column: 0, row: 0 }) == Point { x: 250.0, y: 300.0 }
  expect layout.center(Spot { column: 2, row: 1 }) == Point { x: 450.0, y: 400.0 }
}
