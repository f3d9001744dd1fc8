fn is_near(a: Vector, b: Vector) -> Bool {
  gap = a.plus(b.times(-1.0))
  gap.dot(gap) < 1e-18
}

test "a quarter turn about z takes right to up" {
  expect is_near(Turn { axis: face_on.z, degrees: 90.0 }.apply(face_on.x), face_on.y)
}

test "an upright pose shows the top" {
  top = upright(30.0, 20.0).y
  expect top.z > 0.0 and top.y > 0.0 and top.x.abs() < 1e-9
}

test "a turn keeps a pose right-handed, and its size can be measured" (x: i8, y: i8, size: u8) {
  axis = Vector { x: F64(x), y: F64(y), z: 5.0 }.unit()
  start = upright(30.0, 20.0)
  end = start.turned(Turn { axis, degrees: F64(size) })
  expect is_near(end.x.cross(end.y), end.z)
  expect (start.degrees_to(end) - F64(min(Int(size), 360 - Int(size)))).abs() < 1e-4
}

test "rotating the pose is the same as rotating the shape" {
  rotation = grid.rotations[each(0..24)]
  pose = upright(30.0, 20.0)
  cell = Cell { x: 1, y: 2, z: 3 }
  expect is_near(pose.after(rotation).place(cell), pose.place(rotation.apply(cell)))
}

test "a cube's rotations are 6 of 90 degrees, 8 of 120 and 9 of 180" {
  sizes = grid.rotations.map(rotation => face_on.degrees_to(face_on.after(rotation)).round())
  expect [0.0, 90.0, 120.0, 180.0].map(size => sizes.count(s => s == size)) == [1, 6, 8, 9]
}
