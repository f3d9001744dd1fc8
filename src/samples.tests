// Shapes and answers for the tests to share.
import ./grade { Grade }
import ./grid { Cell }
import ./shape { Shape }

// Builds a chain from its steps: Right, Left, Up, Down, Front and Back.
pub fn walk(steps: Str) -> Shape {
  var at = grid.origin
  var cubes: List<Cell> = [at]
  for letter in steps.bytes {
    match letter {
      'R' => at.x += 1
      'L' => at.x -= 1
      'U' => at.y += 1
      'D' => at.y -= 1
      'F' => at.z += 1
      'B' => at.z -= 1
      else => panic("that isn't a step")
    }

    cubes.push(at)
  }

  Shape { cubes }
}

// A generated answer, which is a letter or a blank.
pub type Pick = Int where 0 <= it <= 4
pub type Picks = List<Pick> where 1 <= it.size <= 4

pub fn as_typed(picks: Picks) -> Text { picks.map(pick => "ABCD-"[pick..pick + 1]).join("") }

// The options of a quiz that has a question for each answer, written as in a footer.
pub fn options_for(seed: u64, picks: Picks, level: Grade?) -> Text {
  "--seed {seed} --questions {picks.size}" + (level.map(asked => " --grade {asked.name}") else "")
}

// Six of these answers are wrong, which makes two pages of mistakes.
pub const twenty_answers = "-s 7 -n 20 --answers 'ccbac, dadbc, -c-dc, bcbbd'"
