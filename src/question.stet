// A question: a lineup of shapes, a view of each, and the turn that leads to the answer.
import random { Rng }
import ./chain
import ./grade { Degrees, Grade }
import ./lineup { Decoys, Lineup }
import ./space { Vector }
import ./turning { are_on_the_way, has_turn_in_depth, is_turned, is_turned_in_depth }
import ./view { View, is_fit_for_the_sheet }
import ./view_search

pub type Question {
  pub readonly lineup: Lineup,
  pub readonly reference: View,
  pub readonly choices: List<View>,
  pub readonly degrees: Degrees,
  pub readonly axis: Vector,
  // The reference on its way to the answer, without either end.
  between: List<View>,
}
  claim chain.is_chain(@lineup.reference)
  // The pictures are of the lineup's shapes, in its order.
  claim @reference.shape == @lineup.reference
  claim @choices.size == 4
  claim every i in 0..4 { @choices[i].shape == @lineup.choices[i].shape }
  claim is_fit_for_the_sheet(@reference)
  claim every choice in @choices { is_fit_for_the_sheet(choice) }
  // The turn that the key states leads to the answer, by way of its quarters.
  claim is_turned(@choices[@lineup.answer], @reference.pose, @axis, F64(@degrees))
  claim are_on_the_way(@between, @reference.shape, @reference.pose, @axis, @degrees)
  // Turning the paper doesn't make the reference look like the answer.
  claim is_turned_in_depth(@choices[@lineup.answer], @reference.pose)
  // Nor does it make one mirrored decoy look like another.
  claim every j in 0..4 {
    every i in 0..j {
      if @lineup.choices[i].kind == :mirrored and @lineup.choices[j].kind == :mirrored {
        is_turned_in_depth(@choices[j], @choices[i].pose)
      }
    }
  }

pub fn Question.grade(self) -> Grade { grade.of_turn(@degrees) }

// The pictures in the key, from the reference to the answer.
pub fn Question.stages(self) -> List<View> {
  claim result.size == 5 and every stage in result { stage.shape == @reference.shape }
  claim identical(result[0], @reference)
  claim are_on_the_way(result[1..4], @reference.shape, @reference.pose, @axis, @degrees)
  claim identical(result[4], @choices[@lineup.answer])

  var stages: List<View> = [@reference]
  stages.extend(@between)
  stages.push(@choices[@lineup.answer])
  stages
}

pub fn make(wanted: Grade, decoys: Decoys, edit rng: Rng) -> Question {
  claim result.grade() == wanted
  claim if decoys == :mirrors_only { result.lineup.has_only_mirrors() }

  // This is chosen only once, since the search gives up on some orders of the choices more often.
  answer = rng.below(4)
  sizes = wanted.turn_sizes()
  degrees = sizes[rng.below(sizes.size)]
  loop {
    shapes = lineup.pick(chain.grow(edit rng), decoys, answer, edit rng) else continue
    if arrange(shapes, decoys, degrees, edit rng) is some(question) { return question }
  }
}

// Returns none if the search finds no views of these shapes that keep a question's rules.
fn arrange(shapes: Lineup, decoys: Decoys, degrees: Degrees, edit rng: Rng) -> Question? {
  proved require chain.is_chain(shapes.reference)

  claim if result is some(question) { question.degrees == degrees and question.lineup == shapes }

  reference = try view_search.for_reference(shapes.reference, edit rng)
  wanted = shapes.choices.map(choice => choice.shape)
  found = try view_search.for_choices(wanted, decoys, reference, degrees, edit rng)

  // Only the answer could be matched to the reference by turning the paper.
  if not has_turn_in_depth(found[shapes.answer].view, reference.pose) { return none }

  axis = found[shapes.answer].axis
  between = try turning.views_on_the_way(shapes.reference, reference.pose, axis, degrees)
  choices = found.map(choice => choice.view)
  Question { lineup: shapes, reference, choices, degrees, axis, between }
}
