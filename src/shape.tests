import ./samples { walk }

test "a shape matches itself however it's turned, slid or listed" {
  rotation = grid.rotations[each(0..24)]
  hook = walk("RRUUUFFR")
  cubes = hook.cubes.reversed().map(cube => rotation.apply(cube).plus(Cell { x: 7, y: -3, z: 1 }))
  expect hook.matches(Shape { cubes })
  expect not hook.matches(Shape { cubes }.mirrored())
}

test "a part doesn't match the whole" {
  expect not walk("RRU").matches(walk("RRUU"))
  expect not walk("RRUU").matches(walk("RRU"))
}

test "a twisted shape differs from its mirror image, and a flat one doesn't" {
  expect not walk("RUF").equals_its_mirror_image()
  expect walk("RRUULLLD").equals_its_mirror_image()
}

test "a shape can equal its mirror image without being flat" {
  expect walk("RRUUFFFUURR").equals_its_mirror_image()  // It's symmetric about its center.
  expect walk("RRUUFFFDDLL").equals_its_mirror_image()  // A mirror halves its middle arm.
}

expect walk("RRUUUFFR").symmetries() == [grid.no_rotation]
expect walk("RRUUFF").symmetries().size == 2
expect walk("RR").symmetries().size == 8
