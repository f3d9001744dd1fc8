// Makes a question: a lineup of shapes, a view of each, and the turn that leads to the answer.
import random { Rng }
import ./chain
import ./grade { Degrees, Grade }
import ./grid { Rotation }
import ./lineup { Decoys, Lineup }
import ./shape { Shape }
import ./space { Pose, Turn, Vector }
import ./view { View, is_fit_for_the_sheet }

// The key shows the turn in this many equal steps.
pub const step_count = 4

// A few shapes are hard to see clearly after a given turn. After this many tries, another is grown.
const tries_for_each_view = 200

// Choices are at least this many degrees apart, so that two mirror images don't look alike.
const least_spread = 30.0

// However the paper is turned, at least this many degrees of a turn are left to do in the head.
const least_tilt = 25.0

pub type Question {
  pub readonly lineup: Lineup,
  pub readonly reference: View,
  pub readonly choices: List<View>,
  pub readonly degrees: Degrees,
  pub readonly axis: Vector,
  // The reference on its way to the answer, without either end.
  between: List<View>,
}
  claim chain.is_chain(@lineup.reference)
  // The pictures are of the lineup's shapes, in its order.
  claim @reference.shape == @lineup.reference
  claim @choices.size == 4
  claim every i in 0..4 { @choices[i].shape == @lineup.choices[i].shape }
  claim is_fit_for_the_sheet(@reference)
  claim every choice in @choices { is_fit_for_the_sheet(choice) }
  // The turn that the key states leads to the answer, by way of its quarters.
  claim is_turned(@choices[@lineup.answer], @reference.pose, @axis, F64(@degrees))
  claim are_on_the_way(@between, @reference.shape, @reference.pose, @axis, @degrees)
  // Turning the paper doesn't make the reference look like the answer.
  claim is_seen_from_another_side(@choices[@lineup.answer], @reference.pose)
  // Nor does it make one mirrored decoy look like another.
  claim every j in 0..4 {
    every i in 0..j {
      if @lineup.choices[i].kind == :mirrored and @lineup.choices[j].kind == :mirrored {
        is_seen_from_another_side(@choices[j], @choices[i].pose)
      }
    }
  }

// This covers every pose that gives the same picture, since a symmetric shape has more than one.
spec fn is_seen_from_another_side(seen: View, start: Pose) -> Bool {
  every rotation: Rotation {
    if seen.shape.turns_into(seen.shape, rotation) {
      start.tilt_to(seen.pose.after(rotation)) >= 25.0
    }
  }
}

spec fn is_turned(seen: View, start: Pose, axis: Vector, degrees: F64) -> Bool {
  identical(seen.pose, start.turned(Turn { axis, degrees }))
}

spec fn are_on_the_way(
  views: [View],
  shape: Shape,
  start: Pose,
  axis: Vector,
  degrees: Degrees,
) -> Bool {
  views.size == 3 and every i, seen in views {
    seen.shape == shape and is_turned(seen, start, axis, F64(degrees * (i + 1)) / 4.0)
  }
}

// A view of a shape after a turn from the reference's pose, and the axis of that turn.
data Turned { axis: Vector, view: View }

pub fn Question.grade(self) -> Grade { grade.of_turn(@degrees) }

// The pictures in the key, from the reference to the answer.
pub fn Question.stages(self) -> List<View> {
  claim result.size == 5 and every stage in result { stage.shape == @reference.shape }
  claim identical(result[0], @reference)
  claim are_on_the_way(result[1..4], @reference.shape, @reference.pose, @axis, @degrees)
  claim identical(result[4], @choices[@lineup.answer])

  var stages: List<View> = [@reference]
  stages.extend(@between)
  stages.push(@choices[@lineup.answer])
  stages
}

pub fn make(wanted: Grade, decoys: Decoys, edit rng: Rng) -> Question {
  claim result.grade() == wanted
  claim if decoys == :mirrors_only { result.lineup.has_only_mirrors() }

  // This is chosen only once, since the search gives up on some orders of the choices more often.
  answer = rng.below(4)
  sizes = wanted.turn_sizes()
  degrees = sizes[rng.below(sizes.size)]
  loop {
    shapes = lineup.pick(chain.grow(edit rng), decoys, answer, edit rng) else continue
    if arrange(shapes, decoys, degrees, edit rng) is some(question) { return question }
  }
}

// Every choice is turned just as far and has to pass the same tests, so that its angle doesn't
// give the answer away.
fn arrange(shapes: Lineup, decoys: Decoys, degrees: Degrees, edit rng: Rng) -> Question? {
  proved require chain.is_chain(shapes.reference)

  claim if result is some(question) { question.degrees == degrees and question.lineup == shapes }

  reference = try upright_view(shapes.reference, edit rng)
  wanted = shapes.choices.map(choice => choice.shape)
  turned = try match decoys {
    :mixed => turned_views(wanted, reference.pose, degrees, edit rng)
    :mirrors_only => dealt_from_six(wanted, reference, degrees, edit rng)
  }

  // Only the answer could be matched to the reference by turning the paper.
  if not goes_into_the_page(turned[shapes.answer].view, reference.pose) { return none }

  axis = turned[shapes.answer].axis
  between = try views_on_the_way(shapes.reference, reference.pose, axis, degrees)
  choices = turned.map(choice => choice.view)
  Question { lineup: shapes, reference, choices, degrees, axis, between }
}

fn upright_view(shape: Shape, edit rng: Rng) -> View? {
  claim if result is some(seen) { seen.shape == shape and is_fit_for_the_sheet(seen) }

  for _ in 0..tries_for_each_view {
    pose = space.upright(360.0 * rng.float(), 15.0 + 20.0 * rng.float())
    if view.of(shape, pose) is some(seen) and seen.is_clear() { return seen }
  }

  none
}

// Whether these are clear views of those shapes, all turned as far, and those of one shape are from
// different sides.
spec fn are_views_of(turned: [Turned], shapes: [Shape], start: Pose, degrees: Degrees) -> Bool {
  turned.size == shapes.size
    and (every i, one in turned { one.view.shape == shapes[i] })
    and (every one in turned {
      is_fit_for_the_sheet(one.view) and is_turned(one.view, start, one.axis, F64(degrees))
    })
    and every j in 0..turned.size {
      every i in 0..j {
        if shapes[i] == shapes[j] {
          is_seen_from_another_side(turned[j].view, turned[i].view.pose)
        }
      }
    }
}

fn turned_views(shapes: [Shape], start: Pose, degrees: Degrees, edit rng: Rng) -> List<Turned>? {
  claim if result is some(turned) { are_views_of(turned, shapes, start, degrees) }

  var turned = List<Turned>()
  for shape in shapes {
    turned.push(try turned_view(shape, start, degrees, turned, edit rng))
  }

  turned
}

// Three mirror images have to be seen from different sides, which pushes them toward slanting
// views. A lone answer would stand out as the most evenly seen. So it's found as one of three too,
// and the other two are left over.
fn dealt_from_six(
  shapes: [Shape],
  reference: View,
  degrees: Degrees,
  edit rng: Rng,
) -> List<Turned>? {
  claim if result is some(dealt) { are_views_of(dealt, shapes, reference.pose, degrees) }

  // Views that are found later have less room, so neither a shape nor a letter may come first.
  var six = List.filled(3, reference.shape) + List.filled(3, reference.shape.mirrored())
  rng.shuffle(edit six)
  var found = try turned_views(six, reference.pose, degrees, edit rng)
  rng.shuffle(edit found)

  // A view looks like itself, so none is dealt twice.
  var dealt = List<Turned>()
  for at, shape in shapes {
    invariant are_views_of(dealt, shapes[..at], reference.pose, degrees)

    dealt.push(
      try found.first_where(
        next => next.view.shape == shape
          and not dealt.any(other => looks_alike(other.view, next.view))
      )
    )
  }

  dealt
}

fn turned_view(
  shape: Shape,
  start: Pose,
  degrees: Degrees,
  others: [Turned],
  edit rng: Rng,
) -> Turned? {
  claim if result is some(turned) {
    turned.view.shape == shape and is_fit_for_the_sheet(turned.view)
  }

  claim if result is some(turned) { is_turned(turned.view, start, turned.axis, F64(degrees)) }
  claim if result is some(turned) {
    every other in others {
      if other.view.shape == shape { is_seen_from_another_side(turned.view, other.view.pose) }
    }
  }

  for _ in 0..tries_for_each_view {
    axis = random_axis(edit rng)
    end = start.turned(Turn { axis, degrees: F64(degrees) })
    if not view.shows_three_sides(end) { continue }  // This is much quicker than making the view.
    if others.any(other => other.view.pose.degrees_to(end) < least_spread) { continue }
    seen = view.of(shape, end) else continue
    if seen.is_clear()
        and not has_shortcut(shape, start, end)
        and not others.any(other => looks_alike(other.view, seen))
        and views_on_the_way(shape, start, axis, degrees) is not none {
      return Turned { axis, view: seen }
    }
  }

  none
}

// An axis near the line of sight would only spin the picture, which turning the paper would undo.
// Every other direction is equally likely.
fn random_axis(edit rng: Rng) -> Vector {
  z = 0.7 * (2.0 * rng.float() - 1.0)
  longitude = (360.0 * rng.float()).to_radians()
  radius = (1.0 - z * z).sqrt()
  Vector { x: radius * longitude.cos(), y: radius * longitude.sin(), z }
}

// A symmetric shape looks the same in several poses. If one of those is nearer to the start, the
// question would be easier than its grade says.
fn has_shortcut(shape: Shape, start: Pose, end: Pose) -> Bool {
  shape.symmetries().any(
    symmetry => symmetry != grid.no_rotation
      and start.degrees_to(end.after(symmetry)) < start.degrees_to(end)
  )
}

// Whether turning the paper leaves enough of the turn from `start`, whichever way around a
// symmetric shape is compared.
fn goes_into_the_page(seen: View, start: Pose) -> Bool {
  claim result == is_seen_from_another_side(seen, start)

  seen.shape.symmetries().all(symmetry => start.tilt_to(seen.pose.after(symmetry)) >= least_tilt)
}

// Two poses that are far apart can still give nearly the same picture, if the paper is turned or
// the shape is symmetric.
fn looks_alike(a: View, b: View) -> Bool {
  claim if a.shape == b.shape and not result { is_seen_from_another_side(b, a.pose) }

  if a.shape != b.shape { return false }

  not goes_into_the_page(b, a.pose)
    or a.shape.symmetries()
      .any(symmetry => a.pose.degrees_to(b.pose.after(symmetry)) < least_spread)
}

pub fn degrees_after(step: Int, whole_turn: Degrees) -> F64 {
  F64(whole_turn * step) / F64(step_count)
}

// Returns none if any of them hides a cube.
fn views_on_the_way(shape: Shape, start: Pose, axis: Vector, degrees: Degrees) -> List<View>? {
  claim if result is some(views) { are_on_the_way(views, shape, start, axis, degrees) }

  var views = List<View>()
  for step in 1..step_count {
    turn = Turn { axis, degrees: degrees_after(step, degrees) }
    views.push(try view.of(shape, start.turned(turn)))
  }

  views
}
