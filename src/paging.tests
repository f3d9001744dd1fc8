// Which rows `--page` draws. The pages that it refuses are in refusals.tests.
import server/scenarios
import ./main { printed_page, saved_page, with_tool }
import ./printout { Page, Row }
import ./samples { twenty_answers }

// Only their places on the paper differ from those in the whole.
fn check_page(page: Page, whole: [Row], number: Int) {
  expected = whole[5 * (number - 1)..].first_items(5)
  expect page.rows.size == expected.size
  for i, row in page.rows { expect row == Row { ..expected[i], top: whole[i].top } }
}

test "pages have the rows of the whole, five at a time, and each fits A4 and Letter"
    with scenarios {
  (command, footer) =
    each(("sheet", "For the key, run: turned key"), ("key", "For the questions, run: turned sheet"))
  with_tool(() => {
    whole = printed_page("{command} -s 7 -n 12").rows
    for number in 1..=3 {
      page = printed_page("{command} -s 7 -n 12 --page {number}")
      check_page(page, whole, number)
      expect page.labels[2].words
        == "Page {number} of 3. {footer} --seed 7 --questions 12 --page {number}"
    }
  })
}

test "the last page may have one row, however long the quiz is" with scenarios {
  (count, last) = each((21, 5), (4294967291, 858993459))
  with_tool(() => {
    page = saved_page("sheet -s 7 -n {count} --page {last}")
    expect page.rows.size == 1 and page.rows[0].says("{count}")
  })
}

test "mistakes has a row for each wrong answer, and pages of five of those" with scenarios {
  with_tool(() => {
    whole = printed_page("mistakes {twenty_answers}")
    expect whole.numbers() == ["4", "7", "14", "15", "19", "20"]
    for number in 1..=2 {
      page = saved_page("mistakes {twenty_answers} --page {number}")
      check_page(page, whole.rows, number)
      expect page.labels[2].words
        == "Page {number} of 2. For the questions, run: turned sheet --seed 7 --questions 20"
    }
  })
}
