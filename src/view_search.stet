// Searches at random for the views that a sheet shows: one of the reference, and one of each
// choice.
import random { Rng }
import ./grade { Degrees }
import ./grid
import ./shape { Shape }
import ./space { Pose, Turn, Vector }
import ./turning { goes_into_the_page, is_seen_from_another_side, is_turned, views_on_the_way }
import ./view { View, is_fit_for_the_sheet }

// A few shapes are hard to see clearly after a given turn. After this many tries, another is grown.
const tries_for_each_view = 200

// Choices are at least this many degrees apart, so that two mirror images don't look alike.
const least_spread = 30.0

// A view of a shape after a turn from the reference's pose, and the axis of that turn.
pub data Turned { axis: Vector, view: View }

pub fn upright_view(shape: Shape, edit rng: Rng) -> View? {
  claim if result is some(seen) { seen.shape == shape and is_fit_for_the_sheet(seen) }

  for _ in 0..tries_for_each_view {
    pose = space.upright(360.0 * rng.float(), 15.0 + 20.0 * rng.float())
    if view.of(shape, pose) is some(seen) and seen.is_clear() { return seen }
  }

  none
}

// Whether these are clear views of those shapes, all turned as far, and those of one shape are from
// different sides.
spec fn are_views_of(turned: [Turned], shapes: [Shape], start: Pose, degrees: Degrees) -> Bool {
  turned.size == shapes.size
    and (every i, one in turned { one.view.shape == shapes[i] })
    and (every one in turned {
      is_fit_for_the_sheet(one.view) and is_turned(one.view, start, one.axis, F64(degrees))
    })
    and every j in 0..turned.size {
      every i in 0..j {
        if shapes[i] == shapes[j] {
          is_seen_from_another_side(turned[j].view, turned[i].view.pose)
        }
      }
    }
}

pub fn turned_views(
  shapes: [Shape],
  start: Pose,
  degrees: Degrees,
  edit rng: Rng,
) -> List<Turned>? {
  claim if result is some(turned) { are_views_of(turned, shapes, start, degrees) }

  var turned = List<Turned>()
  for shape in shapes {
    turned.push(try turned_view(shape, start, degrees, turned, edit rng))
  }

  turned
}

// Three mirror images have to be seen from different sides, which pushes them toward slanting
// views. A lone answer would stand out as the most evenly seen. So it's found as one of three too,
// and the other two are left over.
pub fn dealt_from_six(
  shapes: [Shape],
  reference: View,
  degrees: Degrees,
  edit rng: Rng,
) -> List<Turned>? {
  claim if result is some(dealt) { are_views_of(dealt, shapes, reference.pose, degrees) }

  // Views that are found later have less room, so neither a shape nor a letter may come first.
  var six = List.filled(3, reference.shape) + List.filled(3, reference.shape.mirrored())
  rng.shuffle(edit six)
  var found = try turned_views(six, reference.pose, degrees, edit rng)
  rng.shuffle(edit found)

  // A view looks like itself, so none is dealt twice.
  var dealt = List<Turned>()
  for at, shape in shapes {
    invariant are_views_of(dealt, shapes[..at], reference.pose, degrees)

    dealt.push(
      try found.first_where(
        next => next.view.shape == shape
          and not dealt.any(other => looks_alike(other.view, next.view))
      )
    )
  }

  dealt
}

fn turned_view(
  shape: Shape,
  start: Pose,
  degrees: Degrees,
  others: [Turned],
  edit rng: Rng,
) -> Turned? {
  claim if result is some(turned) {
    turned.view.shape == shape and is_fit_for_the_sheet(turned.view)
  }

  claim if result is some(turned) { is_turned(turned.view, start, turned.axis, F64(degrees)) }
  claim if result is some(turned) {
    every other in others {
      if other.view.shape == shape { is_seen_from_another_side(turned.view, other.view.pose) }
    }
  }

  for _ in 0..tries_for_each_view {
    axis = random_axis(edit rng)
    end = start.turned(Turn { axis, degrees: F64(degrees) })
    if not view.shows_three_sides(end) { continue }  // This is much quicker than making the view.
    if others.any(other => other.view.pose.degrees_to(end) < least_spread) { continue }
    seen = view.of(shape, end) else continue
    if seen.is_clear()
        and not has_shortcut(shape, start, end)
        and not others.any(other => looks_alike(other.view, seen))
        and views_on_the_way(shape, start, axis, degrees) is not none {
      return Turned { axis, view: seen }
    }
  }

  none
}

// An axis near the line of sight would only spin the picture, which turning the paper would undo.
// Every other direction is equally likely.
fn random_axis(edit rng: Rng) -> Vector {
  z = 0.7 * (2.0 * rng.float() - 1.0)
  longitude = (360.0 * rng.float()).to_radians()
  radius = (1.0 - z * z).sqrt()
  Vector { x: radius * longitude.cos(), y: radius * longitude.sin(), z }
}

// A symmetric shape looks the same in several poses. If one of those is nearer to the start, the
// question would be easier than its grade says.
fn has_shortcut(shape: Shape, start: Pose, end: Pose) -> Bool {
  shape.symmetries().any(
    symmetry => symmetry != grid.no_rotation
      and start.degrees_to(end.after(symmetry)) < start.degrees_to(end)
  )
}

// Two poses that are far apart can still give nearly the same picture, if the paper is turned or
// the shape is symmetric.
fn looks_alike(a: View, b: View) -> Bool {
  claim if a.shape == b.shape and not result { is_seen_from_another_side(b, a.pose) }

  if a.shape != b.shape { return false }

  not goes_into_the_page(b, a.pose)
    or a.shape.symmetries()
      .any(symmetry => a.pose.degrees_to(b.pose.after(symmetry)) < least_spread)
}
