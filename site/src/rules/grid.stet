// Places on a reef, and the currents that run between them.
import json { Json }

// Columns count from the left, and rows count down from the surface.
pub data Spot { column: Int, row: Int }

pub type Current = left | up | down | right
Current is Json

pub fn Spot.downstream(self, current: Current, distance: Int) -> Spot {
  match current {
    :left => Spot { column: @column - distance, row: @row }
    :up => Spot { column: @column, row: @row - distance }
    :down => Spot { column: @column, row: @row + distance }
    :right => Spot { column: @column + distance, row: @row }
  }
}

pub fn Spot.upstream(self, current: Current, distance: Int) -> Spot {
  @downstream(current, -distance)
}
