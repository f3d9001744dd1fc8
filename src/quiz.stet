// A set of questions. Its four settings decide every one of them, so a key can be made later.
import random
import ./grade { Grade }
import ./lineup { Decoys }
import ./question { Question }

pub type Count = u32 where it >= 1, "has to be at least 1"

// With no grade, the questions rise from easy to hard.
pub data Quiz { seed: u64, count: Count, grade: Grade?, decoys: Decoys = :mixed }

// Questions are numbered from 1.
pub fn Quiz.question(self, number: Int) -> Question {
  claim result.grade() == @grade_of(number)
  claim if @decoys == :mirrors_only { result.lineup.has_only_mirrors() }

  var rng = random.stream(@seed, @stream_of(number))
  question.make(@grade_of(number), @decoys, edit rng)
}

pub fn Quiz.grade_of(self, number: Int) -> Grade { @grade else rising_grade(number, @count) }

// Which of the seed's streams of random numbers makes this question. Each number has one for each
// grade when it's asked for, and another for each grade in a quiz that rises. Quizzes of mirrors
// only have the negative streams.
fn Quiz.stream_of(self, number: Int) -> Int {
  rises = if @grade is none { 1 } else { 0 }
  stream = (2 * number + rises) * Grade.all.size + Int(@grade_of(number))
  if @decoys == :mirrors_only { -stream } else { stream }
}

// Questions that are made from one stream tend to have the same shape and the same answer.
pub proof fn settings_never_share_a_stream(a: Quiz, in_a: Count, b: Quiz, in_b: Count) {
  require in_a <= a.count and in_b <= b.count

  claim if a.stream_of(in_a) == b.stream_of(in_b) {
    in_a == in_b
      and a.grade == b.grade
      and a.decoys == b.decoys
      and a.grade_of(in_a) == b.grade_of(in_b)
  }
}

// Splits the quiz into thirds, and goes by the one that the middle of the question is in.
fn rising_grade(number: Int, count: Int) -> Grade {
  require 1 <= number <= count

  Grade.all[3 * (2 * number - 1) / (2 * count)]
}

// The options that make this quiz again.
pub fn Quiz.options(self) -> Text {
  var options = "--seed {@seed} --questions {@count}"
  if @grade is some(grade) { options.add(" --grade {grade.name}") }
  if @decoys == :mirrors_only { options.add(" --mirrors-only") }
  options
}

expect [1, 2, 3, 4, 5].map(number => rising_grade(number, 5))
  == [:easy, :easy, :medium, :hard, :hard]

expect [1, 2, 3].map(number => rising_grade(number, 3)) == [:easy, :medium, :hard]
expect rising_grade(1, 1) == :medium
