type Spot = Int where 0 <= it <= 5

// A square with sides of 3.
fn square(left: Int, bottom: Int) -> Polygon {
  corners = [(0, 0), (3, 0), (3, 3), (0, 3)]
  Polygon { corners: corners.map(((x, y)) => Point { x: F64(left + x), y: F64(bottom + y) }) }
}

expect square(1, 2).area() == 9.0

test "a polygon hides itself, and hides nothing of one that it only touches" {
  expect square(0, 0).uncovered_area([square(0, 0)]) == 0.0
  expect square(0, 0).uncovered_area([square(3, 0), square(3, 3)]) == 9.0
}

test "a cover in the middle leaves a frame" {
  corners = [(1.5, 0.5), (2.5, 1.5), (1.5, 2.5), (0.5, 1.5)]
  diamond = Polygon { corners: corners.map(((x, y)) => Point { x, y }) }
  expect (square(0, 0).uncovered_area([diamond]) - 7.0).abs() < 1e-9
}

test "the uncovered area is the number of uncovered tiles" (covers: List<(Spot, Spot)>) {
  var tiles = 0
  for x in 3..6 {
    for y in 3..6 {
      is_covered = covers.any(((left, bottom)) => left <= x < left + 3 and bottom <= y < bottom + 3)
      if not is_covered { tiles += 1 }
    }
  }

  area = square(3, 3).uncovered_area(covers.map(((left, bottom)) => square(left, bottom)))
  expect (area - F64(tiles)).abs() < 1e-9
}
