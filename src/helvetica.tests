// How wide words are in Helvetica, and in Arial and Liberation Sans, which share its widths.

// Each width is in thousandths of the type's size, with the characters that have it.
const regular: List<(Int, Text)> = [
  (222, "ijl"),
  (278, " ,.:Ift"),
  (333, "-r"),
  (400, "°"),
  (500, "Jcksvxyz"),
  (556, "0123456789?Labdeghnopqu"),
  (611, "FTZ"),
  (667, "ABEKPSVXY"),
  (722, "CDHNRUw"),
  (778, "GOQ"),
  (833, "Mm"),
  (944, "W"),
]

const bold: List<(Int, Text)> = [
  (278, " ,.Iijl"),
  (333, "-:ft"),
  (389, "r"),
  (400, "°"),
  (500, "z"),
  (556, "0123456789Jaceksvxy"),
  (611, "?FLTZbdghnopqu"),
  (667, "EPSVXY"),
  (722, "ABCDHKNRU"),
  (778, "GOQw"),
  (833, "M"),
  (889, "m"),
  (944, "W"),
]

fn by_character(groups: [(Int, Text)]) -> Map<Char, Int> {
  Map.of_pairs(groups.flat_map(((width, group)) => group.char_list().map(one => (one, width))))
}

const regular_widths: Map<Char, Int> = by_character(regular)
const bold_widths: Map<Char, Int> = by_character(bold)

// This leaves out kerning, which only draws letters closer.
pub fn width_of(words: Str, size: F64, is_bold: Bool) -> F64 {
  thousandths =
    words.char_list().sum(one => if is_bold { bold_widths[one] } else { regular_widths[one] })
  F64(thousandths) * size / 1000.0
}
