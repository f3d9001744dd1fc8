// Reads the answers that someone typed.
import ./lineup { Letter }

pub data StrayCharacter {}
pub data WrongCount { given: Size, wanted: Size }

// Returns an answer for each question, with none for a blank.
pub fn read(text: Str, question_count: Size) -> List<Letter?> {
  claim if succeeds { result.size == question_count }

  var answers = List<Letter?>()
  for byte in text.bytes {
    match byte.lower_ascii() {
      'a'..='d' => answers.push(Int(byte.lower_ascii() - 'a'))
      '-' => answers.push(none)
      ' ' | ',' => {}
      else => fail StrayCharacter {}
    }
  }

  if answers.size != question_count {
    fail WrongCount { given: answers.size, wanted: question_count }
  }

  answers
}

expect read("ABCDabcd", 8) == [0, 1, 2, 3, 0, 1, 2, 3]
expect read(" -b,, C - ,", 4) == [none, 1, 2, none]
expect read("AB-", 2) fails WrongCount { given: 3, wanted: 2 }
expect read(", ", 1) fails WrongCount { given: 0, wanted: 1 }

test "any other character is refused" {
  stray = each("E", "e", "@", "`", "1", "_", ".", "\t", "\n", "–", "А", "\u{a0}")
  expect read("A{stray}B", each(2, 3)) fails StrayCharacter {}
}
