// Draws pages without the command line, and proofreads each one.
import io
import ./key
import ./mistakes { Mistake }
import ./paging
import ./printout { Page }
import ./proofreader { proofread }
import ./quiz { Quiz }
import ./sheet

pub fn page_of<E>(draw: fn(fn([u8]) fails io.Error) fails E) -> Page {
  var drawn = List<u8>()
  draw(bytes => drawn.extend(bytes))
  proofread(drawn.utf8() else panic("SVG is text"))
}

pub fn sheet_of(quiz: Quiz) -> Page {
  page_of(add => sheet.write(quiz, paging.select(quiz.count, none), add))
}

pub fn key_of(quiz: Quiz) -> Page {
  page_of(add => key.write(quiz, paging.select(quiz.count, none), add))
}

pub fn mistakes_of(quiz: Quiz, found: [Mistake]) -> Page {
  page_of(add => mistakes.write(quiz, found, paging.select(found.size, none), add))
}
