// How a view is turned from the reference's pose: how far in depth, and by which stages.
import ./grade { Degrees }
import ./grid { Rotation }
import ./shape { Shape }
import ./space { Pose, Turn, Vector }
import ./view { View }

// The key shows the turn in this many equal steps.
pub const step_count = 4

// However the paper is turned, at least this many degrees of a turn are left to do in the head.
const least_turn_in_depth = 25.0

// A turn in depth is what's left of a turn for someone who may turn the paper first. This covers
// every pose that gives the same picture, since a symmetric shape has more than one.
pub spec fn is_turned_in_depth(seen: View, start: Pose) -> Bool {
  every rotation: Rotation {
    if seen.shape.turns_into(seen.shape, rotation) {
      start.tilt_to(seen.pose.after(rotation)) >= 25.0
    }
  }
}

pub spec fn is_turned(seen: View, start: Pose, axis: Vector, degrees: F64) -> Bool {
  identical(seen.pose, start.turned(Turn { axis, degrees }))
}

pub spec fn are_on_the_way(
  views: [View],
  shape: Shape,
  start: Pose,
  axis: Vector,
  degrees: Degrees,
) -> Bool {
  views.size == 3 and every i, seen in views {
    seen.shape == shape and is_turned(seen, start, axis, F64(degrees * (i + 1)) / 4.0)
  }
}

// Whether turning the paper leaves enough of the turn from `start`, whichever way around a
// symmetric shape is compared.
pub fn has_turn_in_depth(seen: View, start: Pose) -> Bool {
  claim result == is_turned_in_depth(seen, start)

  seen.shape.symmetries()
    .all(symmetry => start.tilt_to(seen.pose.after(symmetry)) >= least_turn_in_depth)
}

pub fn degrees_after(step: Int, whole_turn: Degrees) -> F64 {
  F64(whole_turn * step) / F64(step_count)
}

// Returns none if any of them hides a cube.
pub fn views_on_the_way(shape: Shape, start: Pose, axis: Vector, degrees: Degrees) -> List<View>? {
  claim if result is some(views) { are_on_the_way(views, shape, start, axis, degrees) }

  var views = List<View>()
  for step in 1..step_count {
    turn = Turn { axis, degrees: degrees_after(step, degrees) }
    views.push(try view.of(shape, start.turned(turn)))
  }

  views
}
