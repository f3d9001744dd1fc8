import ./examinee { Chain }
import ./space { Turn }

fn make_from(seed: u64, wanted: Grade, decoys: Decoys = :mixed) -> Question {
  var rng = random.new(seed)
  make(wanted, decoys, edit rng)
}

test "every picture on the sheet is clear, and each choice is turned as far" (
  seed: u64,
  wanted: Grade,
) {
  expect_clear_and_turned_as_far(make_from(seed, wanted))
}

fn expect_clear_and_turned_as_far(question: Question) {
  expect question.reference.is_clear()
  for i, choice in question.choices {
    expect choice.is_clear()
    expect (question.reference.pose.degrees_to(choice.pose) - F64(question.degrees)).abs() < 1e-3
    expect question.choices[..i].all(other => other.pose.degrees_to(choice.pose) >= 30.0)
  }
}

test "the stages turn the reference in equal steps about the key's axis" (
  seed: u64,
  wanted: Grade,
) {
  question = make_from(seed, wanted)
  stages = question.stages()
  expect stages.size == 5 and stages.all(stage => stage.shape == question.reference.shape)
  step = Turn { axis: question.axis, degrees: F64(question.degrees) / 4.0 }
  for i in 1..5 {
    expect stages[i - 1].pose.turned(step).degrees_to(stages[i].pose) < 1e-3
  }
}

// From the same random numbers, an easy and a hard search give up on different lineups.
test "the search for views has no say in which letter is the answer" (seed: u64) {
  expect make_from(seed, :easy).lineup.answer == make_from(seed, :hard).lineup.answer
}

test "the answer is in each place about as often" {
  set_time_limit(120s)
  answers = List.filled_by(400, seed => make_from(u64(seed), :medium).lineup.answer)
  for place in 0..4 { expect 70 < answers.count(answer => answer == place) < 130 }
}

test "no choice is just the reference's picture, spun" (seed: u64, wanted: Grade) {
  question = make_from(seed, wanted)
  start = question.reference.pose
  for choice in question.choices {
    // This is the cosine of the angle between the two lines of sight, as the shape has them.
    end = choice.pose
    cosine = start.x.z * end.x.z + start.y.z * end.y.z + start.z.z * end.z.z
    expect cosine.acos().to_degrees() > 25.0
  }
}

// Only about 1 reference in 30 is symmetric, so the tests that draw any question seldom meet one.
fn make_symmetric(degrees: Degrees, decoys: Decoys, edit rng: Rng) -> Question {
  loop {
    shape = chain.grow(edit rng)
    if shape.symmetries().size == 1 { continue }
    shapes = lineup.pick(shape, decoys, rng.below(4), edit rng) else continue
    if arrange(shapes, decoys, degrees, edit rng) is some(question) { return question }
  }
}

// The examinee walks a chain from both ends, and so finds its symmetry without the program's help.
fn as_a_chain(seen: View) -> Chain {
  cubes = seen.shape.cubes
  Chain {
    steps: List.filled_by(cubes.size - 1, i => seen.pose.place(cubes[i + 1].minus(cubes[i]))),
  }
}

// It's never turned by 180 degrees, since the other way around would be a smaller turn.
test "a symmetric shape keeps the rules on turns, whichever way around it's compared" (seed: u64) {
  set_time_limit(120s)
  var rng = random.new(seed)
  for degrees in 40..=160 by 20 {
    expect_the_rules_on_turns(make_symmetric(degrees, :mixed, edit rng), degrees)
  }
}

fn expect_the_rules_on_turns(question: Question, degrees: Degrees) {
  reference = as_a_chain(question.reference)
  choices = question.choices.map(choice => as_a_chain(choice))
  answer = choices[question.lineup.answer]
  expect ((reference.turn_to(answer) else 0.0) - F64(degrees)).abs() < 1e-3
  expect (reference.tilt_to(answer) else 0.0) > 24.999
  for i, choice in choices {
    expect choices[..i].all(other => (choice.turn_to(other) else 180.0) > 29.999)
    expect choices[..i].all(other => (choice.tilt_to(other) else 180.0) > 24.999)
  }
}

test "three mirror images keep the rules on views and turns" (seed: u64, wanted: Grade) {
  set_time_limit(120s)
  question = make_from(seed, wanted, :mirrors_only)
  expect_clear_and_turned_as_far(question)
  expect_the_rules_on_turns(question, question.degrees)
  in_a_mirror = as_a_chain(question.reference).in_a_mirror()
  expect question.choices.count(choice => in_a_mirror.turn_to(as_a_chain(choice)) is not none) == 3

  // The letter is chosen before the search, as it is for any other question.
  expect question.lineup.answer == make_from(seed, wanted).lineup.answer
}

test "three mirror images of a symmetric shape keep the rules on turns" {
  set_time_limit(120s)
  var rng = random.new(each(0..3))
  for degrees in 40..=120 by 20 {
    expect_the_rules_on_turns(make_symmetric(degrees, :mirrors_only, edit rng), degrees)
  }
}

// How much shows of a cube's narrowest side. Anyone can see this without working the shape out.
fn narrowest_side(seen: View) -> F64 {
  min(seen.pose.x.z.abs(), min(seen.pose.y.z.abs(), seen.pose.z.z.abs()))
}

// By chance, the answer is seen more evenly than 180 of the 360 mirror images, give or take 12.
// Small turns leave the least room, so that's where it would stand out most.
test "among three mirror images, the answer isn't the one that's seen most evenly" {
  set_time_limit(480s)
  var beaten = 0
  for seed in 0..120 {
    question = make_from(u64(seed), :easy, :mirrors_only)
    answer = narrowest_side(question.choices[question.lineup.answer])
    beaten += question.choices.count(choice => narrowest_side(choice) < answer)
  }

  expect 150 < beaten < 210
}
