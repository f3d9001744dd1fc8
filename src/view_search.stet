// Searches at random for the views that a sheet shows: one of the reference, and one of each
// choice.
import random { Rng }
import ./grade { Degrees }
import ./grid
import ./lineup { Decoys }
import ./shape { Shape }
import ./space { Pose, Turn, Vector }
import ./turning { has_turn_in_depth, is_turned, is_turned_in_depth, views_on_the_way }
import ./view { View, is_fit_for_the_sheet }

// A few shapes are hard to see clearly after a given turn. After this many tries, another is grown.
const tries_for_each_view = 200

// Choices are at least this many degrees apart, so that two mirror images don't look alike.
const least_spread = 30.0

// A view of a choice after a turn from the reference's pose, and the axis of that turn.
pub data ChoiceView { axis: Vector, view: View }

// The reference is upright, and seen from a little above.
pub fn for_reference(shape: Shape, edit rng: Rng) -> View? {
  claim if result is some(seen) { seen.shape == shape and is_fit_for_the_sheet(seen) }

  for _ in 0..tries_for_each_view {
    pose = space.upright(360.0 * rng.float(), 15.0 + 20.0 * rng.float())
    if view.of(shape, pose) is some(seen) and seen.is_clear() { return seen }
  }

  none
}

// Whether these are clear views of those shapes, all turned as far, and those of one shape are
// turned in depth from each other.
spec fn are_views_of(found: [ChoiceView], shapes: [Shape], start: Pose, degrees: Degrees) -> Bool {
  found.size == shapes.size
    and (every i, one in found { one.view.shape == shapes[i] })
    and (every one in found {
      is_fit_for_the_sheet(one.view) and is_turned(one.view, start, one.axis, F64(degrees))
    })
    and every j in 0..found.size {
      every i in 0..j {
        if shapes[i] == shapes[j] { is_turned_in_depth(found[j].view, found[i].view.pose) }
      }
    }
}

// Every choice is turned just as far and has to pass the same tests, so that its angle doesn't
// give the answer away.
pub fn for_choices(
  shapes: [Shape],
  decoys: Decoys,
  reference: View,
  degrees: Degrees,
  edit rng: Rng,
) -> List<ChoiceView>? {
  claim if result is some(found) { are_views_of(found, shapes, reference.pose, degrees) }

  match decoys {
    :mixed => one_for_each(shapes, reference.pose, degrees, edit rng)
    :mirrors_only => for_mirrors_only(shapes, reference, degrees, edit rng)
  }
}

// Finds the views in order, each far enough from those before it.
fn one_for_each(
  shapes: [Shape],
  start: Pose,
  degrees: Degrees,
  edit rng: Rng,
) -> List<ChoiceView>? {
  claim if result is some(found) { are_views_of(found, shapes, start, degrees) }

  var found = List<ChoiceView>()
  for shape in shapes {
    found.push(try for_next_choice(shape, start, degrees, found, edit rng))
  }

  found
}

// Three mirror images have to be turned in depth from each other, which pushes them toward
// slanting views. A lone answer would stand out as the most evenly seen. So it's found as one of
// three too, and the other two are left over.
fn for_mirrors_only(
  shapes: [Shape],
  reference: View,
  degrees: Degrees,
  edit rng: Rng,
) -> List<ChoiceView>? {
  claim if result is some(dealt) { are_views_of(dealt, shapes, reference.pose, degrees) }

  // Views that are found later have less room, so neither a shape nor a letter may come first.
  var six = List.filled(3, reference.shape) + List.filled(3, reference.shape.mirrored())
  rng.shuffle(edit six)
  var found = try one_for_each(six, reference.pose, degrees, edit rng)
  rng.shuffle(edit found)

  // A view looks like itself, so none is dealt twice.
  var dealt = List<ChoiceView>()
  for at, shape in shapes {
    invariant are_views_of(dealt, shapes[..at], reference.pose, degrees)

    dealt.push(
      try found.first_where(
        next => next.view.shape == shape
          and not dealt.any(other => looks_alike(other.view, next.view))
      )
    )
  }

  dealt
}

fn for_next_choice(
  shape: Shape,
  start: Pose,
  degrees: Degrees,
  others: [ChoiceView],
  edit rng: Rng,
) -> ChoiceView? {
  claim if result is some(found) {
    found.view.shape == shape and is_fit_for_the_sheet(found.view)
  }

  claim if result is some(found) { is_turned(found.view, start, found.axis, F64(degrees)) }
  claim if result is some(found) {
    every other in others {
      if other.view.shape == shape { is_turned_in_depth(found.view, other.view.pose) }
    }
  }

  for _ in 0..tries_for_each_view {
    axis = random_axis(edit rng)
    end = start.turned(Turn { axis, degrees: F64(degrees) })
    if not view.shows_three_sides(end) { continue }  // This is much quicker than making the view.
    if others.any(other => other.view.pose.degrees_to(end) < least_spread) { continue }
    seen = view.of(shape, end) else continue
    if seen.is_clear()
        and not has_shortcut(shape, start, end)
        and not others.any(other => looks_alike(other.view, seen))
        and views_on_the_way(shape, start, axis, degrees) is not none {
      return ChoiceView { axis, view: seen }
    }
  }

  none
}

// An axis near the line of sight would only spin the picture, which turning the paper would undo.
// Every other direction is equally likely.
fn random_axis(edit rng: Rng) -> Vector {
  z = 0.7 * (2.0 * rng.float() - 1.0)
  longitude = (360.0 * rng.float()).to_radians()
  radius = (1.0 - z * z).sqrt()
  Vector { x: radius * longitude.cos(), y: radius * longitude.sin(), z }
}

// A symmetric shape looks the same in several poses. If one of those is nearer to the start, the
// question would be easier than its grade says.
fn has_shortcut(shape: Shape, start: Pose, end: Pose) -> Bool {
  shape.symmetries().any(
    symmetry => symmetry != grid.no_rotation
      and start.degrees_to(end.after(symmetry)) < start.degrees_to(end)
  )
}

// Two poses that are far apart can still give nearly the same picture, if the paper is turned or
// the shape is symmetric.
fn looks_alike(a: View, b: View) -> Bool {
  claim if a.shape == b.shape and not result { is_turned_in_depth(b, a.pose) }

  if a.shape != b.shape { return false }

  not has_turn_in_depth(b, a.pose)
    or a.shape.symmetries()
      .any(symmetry => a.pose.degrees_to(b.pose.after(symmetry)) < least_spread)
}
