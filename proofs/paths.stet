// What the claims in paths.stet mean by a path's cells, its cliffs and the water that it meets.

part of terrain

// A path has a line to each of its points, from this one. The first point stands in for the one
// before it.
spec fn point_before(points: [Cell], i: Int) -> Cell { points[max(i - 1, 0)] }

// The cell is on the path through these points.
spec fn is_on_path(cell: Cell, points: [Cell]) -> Bool {
  any i in 0..points.size { is_on_line(cell, point_before(points, i), points[i]) }
}

// `b` is the place after `a` somewhere on the path through these points.
spec fn is_step_of_path(a: Cell, b: Cell, points: [Cell]) -> Bool {
  any i in 0..points.size { are_successive(a, b, point_before(points, i), points[i]) }
}

spec fn Terrain.is_too_far(self, point: Cell) -> Bool {
  max(-point.column, point.column - (@columns - 1)) > 1_000_000
    or max(-point.row, point.row - (@rows - 1)) > 1_000_000
}

// The cells are land, and a short step between them rises or falls by more than its length.
spec fn Terrain.is_steep(self, a: Cell, b: Cell) -> Bool {
  opaque

  claim if result { touch(a, b) and @has(a) and @has(b) }

  (east, south) = (10 * @cell_size * (b.column - a.column), 10 * @cell_size * (b.row - a.row))
  touch(a, b)
    and @height_at(a) is some(start)
    and @height_at(b) is some(end)
    and (end - start) * (end - start) > east * east + south * south
}

spec fn Terrain.reports_cliffs(self, breaks: [Break], points: [Cell]) -> Bool {
  every from: Cell {
    every to: Cell {
      if @is_steep(from, to) and is_step_of_path(from, to, points) {
        breaks.has(Break { from, to })
      }
    }
  }
}

// Land on the path has the lower slowness, and the rest is as it was.
spec fn Terrain.has_laid(self, cell: Cell, is_on: Bool, slowness: Int, before: Cover) -> Bool {
  is_land = @height_at(cell) is not none
  @cover.of(cell)
    == if is_on and is_land { min(before.of(cell), slowness) } else { before.of(cell) }
}

spec fn Terrain.is_water(self, cell: Cell) -> Bool { @has(cell) and @height_at(cell) is none }

// The cell is water that a path meets on the way through the first `count` of its points.
spec fn Terrain.is_met(self, cell: Cell, points: [Cell], count: Int) -> Bool {
  any i in 0..min(count, points.size) { @is_met_on_line(cell, point_before(points, i), points[i]) }
}

spec fn Terrain.is_met_on_line(self, cell: Cell, from: Cell, to: Cell) -> Bool {
  opaque

  (@is_water(cell) and is_on_line(cell, from, to)) or any a: Cell {
    any b: Cell { are_successive(a, b, from, to) and @is_beside(cell, a, b) }
  }
}

// The cell is one of two of water that a diagonal step from land to land would go between.
spec fn Terrain.is_beside(self, cell: Cell, a: Cell, b: Cell) -> Bool {
  corners = [Cell { column: a.column, row: b.row }, Cell { column: b.column, row: a.row }]
  touch_at_a_corner(a, b)
    and @height_at(a) is not none
    and @height_at(b) is not none
    and @is_water(corners[0])
    and @is_water(corners[1])
    and (cell == corners[0] or cell == corners[1])
}

// The cell is water that's met on the way through the first `count` of a line's cells.
spec fn Terrain.is_met_along(self, cell: Cell, line: [Cell], count: Int) -> Bool {
  any k in 0..min(count, line.size) {
    (cell == line[k] and @is_water(cell)) or (k > 0 and @is_beside(cell, line[k - 1], line[k]))
  }
}

proof fn meets_what_its_cells_do(land: Terrain, cell: Cell, line: [Cell], from: Cell, to: Cell) {
  require lists_line(line, land.tiles, from, to)
  claim land.is_met_along(cell, line, line.size) == land.is_met_on_line(cell, from, to)

  prove every k in 1..line.size { has_pair(line, line[k - 1], line[k]) }
}
