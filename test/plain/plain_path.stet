// A path's places worked out the obvious way, from README.md's rules, on or off the map.
import ../../terrain { Cell }

pub fn places(points: [Cell]) -> List<Cell> {
  var found = copy points.first_items(1)
  for i in 1..points.size {
    (from, to) = (points[i - 1], points[i])
    n = max((to.column - from.column).abs(), (to.row - from.row).abs())
    for k in 1..=n {
      found.push(Cell {
        column: nearest(from.column * (n - k) + to.column * k, n),
        row: nearest(from.row * (n - k) + to.row * k, n),
      })
    }
  }

  found
}

fn nearest(numerator: Int, denominator: Int) -> Int {
  (F64(numerator) / F64(denominator) + 0.5).floor().to_int() else panic("a place is finite")
}
