// Laying a path on a terrain, and finding where it can't be followed. A path is given by its
// points, and lines.stet finds the cells from each one to the next.

part of terrain

pub data PointTooFar { point: Cell }

PointTooFar is Shown {
  fn text(self) -> Text {
    "a path's point ({@point.column}, {@point.row}) is over a million columns or rows off the map"
  }
}

// Lays a path along straight lines from each point to the next, which may run off the map. Each
// land cell on it gets the lower of its own slowness and the path's. Returns the water cells on it,
// and each pair that it passes between on a diagonal from land to land, the smaller row first. They
// come once each, in the order first met.
pub fn Terrain.lay_path(edit self, points: [Cell], slowness: Slowness) -> List<Cell>
    fails PointTooFar {
  claim fails == any point in points { @is_too_far(point) }
  claim if fails { identical(self, old self) }
  claim identical(@heights, old @heights)

  // No path slows any cell.
  claim every cell: Cell { @cover.of(cell) <= (old @cover).of(cell) }

  claim if succeeds {
    every cell: Cell {
      @has_laid(cell, is_on_path(cell, points), slowness, old @cover)
    }
  }

  claim if succeeds {
    every cell: Cell {
      result.has(cell) == (old self).is_met(cell, points, points.size)
    }
  }

  refuse_far_points(@tiles, points)

  var wet = Set<Cell>()
  for i, point in points {
    invariant every cell: Cell {
      @has_laid(cell, is_on_path(cell, points[..i]), slowness, old @cover)
    }

    invariant every cell: Cell { wet.has(cell) == (old self).is_met(cell, points, i) }

    from = line_start(points, i)
    line = lines.cells_between(@tiles, from, point)
    spec earlier = wet
    for at, cell in line {
      invariant every other: Cell {
        @has_laid(
          other,
          is_on_path(other, points[..i]) or line[..at].has(other),
          slowness,
          old @cover,
        )
      }

      invariant every other: Cell {
        wet.has(other) == (earlier.has(other) or (old self).is_met_along(other, line, at))
      }

      if at > 0 and @water_between(line[at - 1], cell) is some((north, south)) {
        wet.add(north)
        wet.add(south)
      }

      match @slowness_at(cell) {
        none => wet.add(cell)
        some(own) => @cover.set(cell, min(own, slowness))
      }
    }

    prove every cell: Cell {
      (old self).is_met_along(cell, line, line.size) == (old self).is_met_on_line(cell, from, point)
    } by {
      meets_what_its_cells_do(old self, cell, line, from, point)
    }
  }

  wet.keys()
}

// If two cells of land touch only at a corner, and the two that share a side with both are water,
// returns those, the smaller row first.
fn Terrain.water_between(self, from: Cell, to: Cell) -> (Cell, Cell)? {
  claim every cell: Cell {
    @is_beside(cell, from, to)
      == (result is some((north, south)) and (cell == north or cell == south))
  }

  claim if result is some((north, south)) { north.row < south.row }

  if (to.column - from.column).abs() != 1 or (to.row - from.row).abs() != 1 { return none }
  (one, other) = (Cell { ..from, column: to.column }, Cell { ..from, row: to.row })
  if @height_at(one) is not none or @height_at(other) is not none { return none }
  if @height_at(from) is none or @height_at(to) is none { return none }
  if one.row < other.row { (one, other) } else { (other, one) }
}

// Two of a path's cells, in the order that it comes to them, between which it can't be followed.
pub data Break { from: Cell, to: Cell }

// Returns the breaks in the path through these points, in order, each time that they're met. One is
// a step from land to land that's steeper than 45 degrees, or goes from the last cell before the
// path leaves the map to the cell where it comes back. Water is for `lay_path` to report.
pub fn Terrain.breaks_in(self, points: [Cell]) -> List<Break> fails PointTooFar {
  claim fails == any point in points { @is_too_far(point) }

  // No cliff on the path goes unreported.
  claim if succeeds { @reports_cliffs(result, points) }

  refuse_far_points(@tiles, points)

  var breaks = List<Break>(), last_on_map: Cell? = none
  for i, point in points {
    from = line_start(points, i)
    line = lines.cells_between(@tiles, from, point)

    // A straight line that leaves the map stays off it, so only one that starts off it comes back.
    if not @has(from) and last_on_map is some(left) and line.first() is some(back) {
      breaks.push(Break { from: left, to: back })
    }

    for at in 1..line.size {
      invariant @reports_cliffs(breaks, points[..i])
      invariant every k in 1..at {
        if @is_steep(line[k - 1], line[k]) { breaks.has(Break { from: line[k - 1], to: line[k] }) }
      }

      if @is_cliff(line[at - 1], line[at]) {
        breaks.push(Break { from: line[at - 1], to: line[at] })
      }
    }

    last_on_map = line.last() else last_on_map
  }

  breaks
}

// Both cells are land, and the short step between them is steeper than 45 degrees.
fn Terrain.is_cliff(self, from: Cell, to: Cell) -> Bool {
  claim if touch(from, to) { result == @is_steep(from, to) }

  start = @height_at(from) else return false
  end = @height_at(to) else return false

  // Squares keep a diagonal's length exact. Both are in decimeters.
  (rise, side) = (Int(end - start), 10 * @cell_size)
  is_diagonal = from.column != to.column and from.row != to.row
  rise * rise > side * side * if is_diagonal { 2 } else { 1 }
}

// Returns where the line that ends at point `i` starts. The first line is from the first point to
// itself, so that a single point gives its cell.
inline fn line_start(points: [Cell], i: Size) -> Cell { points[max(i - 1, 0)] }

fn refuse_far_points(tiles: Tiling, points: [Cell]) fails PointTooFar {
  for point in points {
    if not lines.is_near(tiles, point) { fail PointTooFar { point } }
  }
}
