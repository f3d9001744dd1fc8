// Grades a question by the size of its turn.

pub type Degrees = Int where 0 <= it <= 180

pub table Grade | title: Str {
  easy          | "Easy"
  medium        | "Medium"
  hard          | "Hard"
}

pub table of_turn(degrees: Degrees) -> Grade {
  0..=60   => :easy
  61..=120 => :medium
  else     => :hard
}

// The grade with the size of the turn, as in "Easy, 40°".
pub fn describe_turn(degrees: Degrees) -> Text { "{of_turn(degrees).title}, {degrees}°" }

// A larger turn is never graded as easier.
pub proof fn grades_rise_with_the_turn(smaller: Degrees, larger: Degrees) {
  claim if smaller <= larger { Int(of_turn(smaller)) <= Int(of_turn(larger)) }
}

// These go up by 20, as in Shepard and Metzler's experiment. Less than 40 is hardly a turn.
const turn_sizes: List<Degrees> = [40, 60, 80, 100, 120, 140, 160, 180]

pub fn Grade.turn_sizes(self) -> List<Degrees> {
  claim every degrees in result { of_turn(degrees) == self }

  turn_sizes.filter(degrees => of_turn(degrees) == self)
}

expect Grade.easy.turn_sizes() == [40, 60]
expect Grade.medium.turn_sizes() == [80, 100, 120]
expect Grade.hard.turn_sizes() == [140, 160, 180]
