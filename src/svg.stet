// The pieces of SVG that the pages share. Here y points down.
import markup

pub const ink = "#1f2933"
pub const faint_ink = "#66727f"
pub const rule_color = "#d3d9df"

pub data Box { left: F64, top: F64, width: F64, height: F64 }

pub fn Box.center_x(self) -> F64 { @left + @width / 2.0 }
pub fn Box.center_y(self) -> F64 { @top + @height / 2.0 }

pub fn number(value: F64) -> Text { value.to_fixed(2).without_trailing_zeros() }

pub fn point(x: F64, y: F64) -> Text { "{number(x)},{number(y)}" }

pub type Anchor = start | middle | end

pub data Font { size: Int, color: Text = ink, weight: Int = 400, anchor: Anchor = :start }

pub fn text(x: F64, y: F64, font: Font, words: Str) -> Html {
  "<text x=\"{number(x)}\" y=\"{number(y)}\" font-size=\"{font.size}\" font-weight=\"{font.weight}\" fill=\"{font.color}\" text-anchor=\"{font.anchor.name}\">{words}</text>\n"
}

pub fn line(points: [Text], color: Str, width: F64) -> Html {
  "<polyline points=\"{points.join(" ")}\" fill=\"none\" stroke=\"{color}\" stroke-width=\"{number(width)}\"/>\n"
}

pub fn dashed_line(points: [Text]) -> Html {
  "<polyline points=\"{points.join(" ")}\" fill=\"none\" stroke=\"{faint_ink}\" stroke-dasharray=\"5 5\"/>\n"
}
