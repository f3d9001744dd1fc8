// No two rotations take this cell to the same place.
const probe = Cell { x: 1, y: 2, z: 3 }

test "the rotations are the 24 that quarter turns about two axes can reach" {
  var reached = Set.of([probe])
  for _ in 0..24 {
    for cell in reached.keys() {
      reached.add(Cell { x: cell.x, y: -cell.z, z: cell.y })
      reached.add(Cell { x: -cell.y, y: cell.x, z: cell.z })
    }
  }

  expect reached.size == 24 and rotations.size == 24
  expect Set.of(rotations.map(rotation => rotation.apply(probe))) == reached
}

expect no_rotation.apply(probe) == probe
expect Direction.up.bends() == [:right, :left, :front, :back]
