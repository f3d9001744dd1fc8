import ./grade { Grade }
import ./lineup { Decoys }
import ./printer { page_of }
import ./printout { Label }
import ./quiz { Quiz }

fn printed_footer(span: Span, footer: Text) -> Label {
  labels = Labels { title: "Title", instructions: "Instructions", footer }
  page_of(add => write(span, labels, at => Row { number: at + 1, parts: [] }, add)).labels[2]
}

// A page number of each length that the quiz has. A quiz of two digits or fewer is also drawn
// whole.
fn spans_of(count: Int) -> List<Span> {
  var spans = List<Span>(), number = 1
  if count < 100 { spans.push(paging.select(count, none)) }
  while 5 * (number - 1) < count {
    spans.push(paging.select(count, number))
    number *= 10
  }

  spans
}

// Digits are all as wide as each other, so only how many there are matters. The two counts of each
// length differ in the length of their last page's number. The rows are left empty, to be quick.
test "a footer of any length keeps its words and fits, and a short one keeps its size" {
  set_time_limit(240s)
  start = each("For the key, run: turned key", "For the questions, run: turned sheet")
  level: Grade? = each(none, some(:easy), some(:medium), some(:hard))
  decoys = each(Decoys.all)
  for seed_digits in 1..=20 {
    seed = "1".repeat(seed_digits).to_u64() else panic("it fits")
    for count_digits in 1..=10 {
      for count in [10.pow(count_digits - 1), min(10.pow(count_digits) - 1, 4294967295)] {
        options = Quiz { seed, count: u32(count), grade: level, decoys }.options()
        for span in spans_of(count) {
          words = "{start} {options}{span.option()}"
          footer = printed_footer(span, words)
          expect footer.words == span.label() + words
          expect footer.size == 11.0 or footer.words.size > 135
        }
      }
    }
  }
}
