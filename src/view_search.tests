import ./samples { walk }

test "half a turn that a symmetry undoes is a shortcut" {
  start = space.face_on
  end = start.turned(Turn { axis: start.z, degrees: 180.0 })
  expect has_shortcut(walk("RRUUURR"), start, end)
  expect not has_shortcut(walk("RRUUUR"), start, end)
}

test "no smaller turn takes a symmetric shape to its answer" {
  var rng = random.new(each(0..10))
  shape = walk("RRUUFFRR")
  expect shape.symmetries().size == 2

  // From some sides, no such turn shows enough of every cube in all its stages.
  for yaw in 30..390 by 20 {
    start = space.upright(F64(yaw), 20.0)
    found = for_next_choice(shape, start, 140, [], edit rng) else continue
    for symmetry in shape.symmetries() {
      expect start.degrees_to(found.view.pose.after(symmetry)) > 139.999
    }

    return
  }

  panic("there's such a view")
}
