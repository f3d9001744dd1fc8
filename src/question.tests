import ./examinee { Chain }
import ./samples { walk }

fn make_from(seed: u64, wanted: Grade) -> Question {
  var rng = random.new(seed)
  make(wanted, edit rng)
}

test "every picture on the sheet is clear, and each choice is turned as far" (
  seed: u64,
  wanted: Grade,
) {
  question = make_from(seed, wanted)
  expect question.reference.is_clear()
  for i, choice in question.choices {
    expect choice.is_clear()
    expect (question.reference.pose.degrees_to(choice.pose) - F64(question.degrees)).abs() < 1e-3
    expect question.choices[..i].all(other => other.pose.degrees_to(choice.pose) >= 30.0)
  }
}

test "the stages turn the reference in equal steps about the key's axis" (
  seed: u64,
  wanted: Grade,
) {
  question = make_from(seed, wanted)
  stages = question.stages()
  expect stages.size == 5 and stages.all(stage => stage.shape == question.reference.shape)
  step = Turn { axis: question.axis, degrees: F64(question.degrees) / 4.0 }
  for i in 1..5 {
    expect stages[i - 1].pose.turned(step).degrees_to(stages[i].pose) < 1e-3
  }
}

// From the same random numbers, an easy and a hard search give up on different lineups.
test "the search for views has no say in which letter is the answer" (seed: u64) {
  expect make_from(seed, :easy).lineup.answer == make_from(seed, :hard).lineup.answer
}

test "the answer is in each place about as often" {
  set_time_limit(120s)
  answers = List.filled_by(400, seed => make_from(u64(seed), :medium).lineup.answer)
  for place in 0..4 { expect 70 < answers.count(answer => answer == place) < 130 }
}

test "half a turn that a symmetry undoes is a shortcut" {
  start = space.face_on
  end = start.turned(Turn { axis: start.z, degrees: 180.0 })
  expect has_shortcut(walk("RRUUURR"), start, end)
  expect not has_shortcut(walk("RRUUUR"), start, end)
}

test "no smaller turn takes a symmetric shape to its answer" {
  var rng = random.new(each(0..10))
  shape = walk("RRUUFFRR")
  expect shape.symmetries().size == 2

  // From some sides, no such turn shows enough of every cube in all its stages.
  for yaw in 30..390 by 20 {
    start = space.upright(F64(yaw), 20.0)
    turned = turned_view(shape, start, 140, [], edit rng) else continue
    for symmetry in shape.symmetries() {
      expect start.degrees_to(turned.view.pose.after(symmetry)) > 139.999
    }

    return
  }

  panic("there's such a view")
}

test "no choice is just the reference's picture, spun" (seed: u64, wanted: Grade) {
  question = make_from(seed, wanted)
  start = question.reference.pose
  for choice in question.choices {
    // This is the cosine of the angle between the two lines of sight, as the shape has them.
    end = choice.pose
    cosine = start.x.z * end.x.z + start.y.z * end.y.z + start.z.z * end.z.z
    expect cosine.acos().to_degrees() > 25.0
  }
}

// Only about 1 reference in 30 is symmetric, so the tests that draw any question seldom meet one.
fn make_symmetric(degrees: Degrees, edit rng: Rng) -> Question {
  loop {
    shape = chain.grow(edit rng)
    if shape.symmetries().size == 1 { continue }
    shapes = lineup.pick(shape, rng.below(4), edit rng) else continue
    if arrange(shapes, degrees, edit rng) is some(question) { return question }
  }
}

// The examinee walks a chain from both ends, and so finds its symmetry without the program's help.
fn as_a_chain(seen: View) -> Chain {
  cubes = seen.shape.cubes
  Chain {
    steps: List.filled_by(cubes.size - 1, i => seen.pose.place(cubes[i + 1].minus(cubes[i]))),
  }
}

// It's never turned by 180 degrees, since the other way around would be a smaller turn.
test "a symmetric shape keeps the rules on turns, whichever way around it's compared" (seed: u64) {
  set_time_limit(120s)
  var rng = random.new(seed)
  for degrees in 40..=160 by 20 {
    question = make_symmetric(degrees, edit rng)
    reference = as_a_chain(question.reference)
    choices = question.choices.map(choice => as_a_chain(choice))
    answer = choices[question.lineup.answer]
    expect ((reference.turn_to(answer) else 0.0) - F64(degrees)).abs() < 1e-3
    expect (reference.tilt_to(answer) else 0.0) > 24.999
    for i, choice in choices {
      expect choices[..i].all(other => (choice.turn_to(other) else 180.0) > 29.999)
      expect choices[..i].all(other => (choice.tilt_to(other) else 180.0) > 24.999)
    }
  }
}
