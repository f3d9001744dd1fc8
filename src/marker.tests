// Someone who marks answers by hand, and sees only the printed key.
import ./printout { Page }

// What `mark` should print. This counts the lines for the totals, and copies the options from the
// key's footer.
pub fn marked_by_hand(printed_key: Page, typed: Str) -> Text {
  var lines = List<Text>(), grades = List<Text>(), offers = List<Text>()
  for i, row in printed_key.rows {
    [number, named, decoys, turn, ..] =
      row.labels.map(label => label.words) else panic("it's a key")
    (letter, answer) = (typed[i..i + 1], named.trim_prefix("Answer "))
    grades.push(turn.cut(',').0)
    if letter == "-" {
      lines.push("{number} blank")
      continue
    }

    offers.push(decoys)
    lines.push(
      if letter == answer {
        "{number} {letter} right ({turn.lower_ascii()})"
      } else {
        kind = decoys.cut_text("{letter}: ").1 else panic("the key says what each decoy is")
        "{number} {letter} wrong ({turn.lower_ascii()}): {kind.cut(',').0}, the answer is {answer}"
      }
    )
  }

  text = lines.join("\n")
  var totals = "Score: {text.count("right")} of {lines.size}, {text.count("blank")} blank\n"
  for title in ["Easy", "Medium", "Hard"] {
    right = text.count("right ({title.lower_ascii()}")
    if grades.has(title) {
      totals.add("{title}: {right} of {grades.count(other => other == title)}\n")
    }
  }

  for (name, kind) in [("a mirror image", "mirror image"), ("a moved arm", "one arm moved")] {
    totals.add(
      "Fooled by {name}: {text.count(kind)} of {offers.count(offer => offer.contains(kind))}\n"
    )
  }

  options = printed_key.labels[2].words.cut_text("turned sheet ").1 else panic("there's no footer")
  "{text}\n{totals}Marked as {options}. Check these against the foot of your sheet.\n"
}
