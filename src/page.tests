// A page's size and layout. The proofreader checks the layout of every page that a test reads.
import server/scenarios
import ./grade { Grade }
import ./main { output_of, printed_page, saved_page, with_tool }

test "five questions are 210 mm wide and 275 mm high, which fits A4 and Letter" with scenarios {
  command = each("sheet", "key")
  with_tool(() => {
    expect output_of("{command} --seed 7").contains(`width="210mm" height="275mm"`)
  })
}

test "a ten-digit number moves its row's heading aside, and a nine-digit one doesn't"
    with scenarios {
  with_tool(() => {
    rows = saved_page("key -s 7 -n 1000000000 --page 200000000").rows
    expect rows[3].says("999999999") and rows[3].labels[1].left == 120.0
    [number, answer, decoys, ..] = rows[4].labels else panic("it's a key")
    expect number.words == "1000000000" and answer.words == "Answer D"
    expect number.right + 4.0 < answer.left and answer.right + 4.0 < decoys.left
  })
}

// Digits are all as wide as each other, so only how many there are matters.
type SeedDigits = Int where 1 <= it <= 20
type CountDigits = Int where 1 <= it <= 10

test "the last page is well laid out, however long its numbers are" (
  seed_digits: SeedDigits,
  count_digits: CountDigits,
  level: Grade?,
  is_mirrors_only: Bool,
) with scenarios {
  set_time_limit(120s)
  count = 10.pow(count_digits - 1) + 1
  var options = "-s {"1".repeat(seed_digits)} -n {count} --page {count.ceil_div(5)}"
  if level is some(asked) { options.add(" -g {asked.name}") }
  if is_mirrors_only { options.add(" --mirrors-only") }
  with_tool(() => {
    for command in ["sheet", "key"] { _ = printed_page("{command} {options}") }
  })
}
