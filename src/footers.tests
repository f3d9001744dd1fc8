// The line at the foot of a page, which has the command for its key or its questions.
import server/scenarios
import ./grade { Grade }
import ./lineup { Decoys }
import ./main { output_of, saved_page, with_tool }
import ./page
import ./paging { Span }
import ./printer { page_of }
import ./printout { Label }
import ./quiz { Quiz }

test "a sheet with a new seed names the options that make it again" with scenarios {
  with_tool(() => {
    sheet = output_of("sheet -n 2 -g hard")
    (_, some(footer)) = sheet.cut_text("turned key ") else panic("there's no footer")
    expect sheet.count(">Hard<") == 2
    expect output_of("sheet {footer.cut('<').0}") == sheet
    expect output_of("sheet -n 2 -g hard") != sheet
  })
}

test "page 1 of a sheet with a new seed names the options that make it again" with scenarios {
  with_tool(() => {
    sheet = output_of("sheet -n 6 --page 1")
    (_, some(footer)) = sheet.cut_text("turned key ") else panic("there's no footer")
    expect output_of("sheet {footer.cut('<').0}") == sheet
  })
}

test "the longest footer gets smaller type, with or without --mirrors-only" with scenarios {
  set_time_limit(120s)
  switch = each("", "--mirrors-only")
  with_tool(() => {
    options = "-s 18446744073709551615 -n 4294967291 -g medium --page 858993459"
    expect saved_page("key {options} {switch}").labels[2].size == 9.0
  })
}

test "a long footer keeps its words, and ends no farther right than the lines between the rows"
    with scenarios {
  set_time_limit(120s)
  (options, number) = each(
    ("--questions 4294967295 --grade medium", 858993459),
    ("--questions 500000 --grade medium --mirrors-only", 100000),
  )
  whole = "--seed 18446744073709551615 {options} --page {number}"
  with_tool(() => {
    page = saved_page("key {whole}")
    footer = page.labels[2]
    expect footer.words == "Page {number} of {number}. For the questions, run: turned sheet {whole}"
    expect footer.right <= page.rows[0].lines[0].points[1].x
  })
}

fn printed_footer(span: Span, footer: Text) -> Label {
  labels = page.Labels { title: "Title", instructions: "Instructions", footer }
  page_of(
    add => page.write(span, labels, at => page.Row { number: at + 1, parts: [] }, add)
  ).labels[2]
}

// A page number of each length that the quiz has. A quiz of two digits or fewer is also drawn
// whole.
fn spans_of(count: Int) -> List<Span> {
  var spans = List<Span>(), number = 1
  if count < 100 { spans.push(paging.select(count, none)) }
  while 5 * (number - 1) < count {
    spans.push(paging.select(count, number))
    number *= 10
  }

  spans
}

// Digits are all as wide as each other, so only how many there are matters. The two counts of each
// length differ in the length of their last page's number. The rows are left empty, to be quick.
test "a footer of any length keeps its words and fits, and only a long one gets smaller type" {
  set_time_limit(240s)
  start = each("For the key, run: turned key", "For the questions, run: turned sheet")
  level: Grade? = each(none, some(:easy), some(:medium), some(:hard))
  decoys = each(Decoys.all)
  for seed_digits in 1..=20 {
    seed = "1".repeat(seed_digits).to_u64() else panic("it fits")
    for count_digits in 1..=10 {
      for count in [10.pow(count_digits - 1), min(10.pow(count_digits) - 1, 4294967295)] {
        options = Quiz { seed, count: u32(count), grade: level, decoys }.options()
        for span in spans_of(count) {
          words = "{start} {options}{span.option()}"
          footer = printed_footer(span, words)
          expect footer.words == span.label() + words
          expect footer.size == 11.0 or footer.words.size > 135
        }
      }
    }
  }
}
