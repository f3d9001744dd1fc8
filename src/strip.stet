// Draws a strip of captioned pictures, each with one arm red, for the key and the mistakes.
import markup
import ./chain
import ./figure { Paint }
import ./shape { Shape }
import ./svg { Box, Font }
import ./view { View }

const caption_font = Font { size: 12, anchor: :middle }
const caption_baseline = 180.0

// `is_red` has an item for each cube of the view's shape. The other cubes get the `body` paint.
pub data Panel { view: View, is_red: List<Bool>, body: Paint, caption: Text }

// Which cubes to make red when no arm has moved: those of the first arm, up to its bend.
pub fn arm_to_follow(shape: Shape) -> List<Bool> {
  bend = chain.first_bend(shape)
  List.filled_by(shape.cubes.size, cube => cube < bend)
}

// `column` gives each panel's box. They're all one size, and the pictures share one scale.
pub fn draw(panels: [Panel], outline_width: F64, column: fn(Int) -> Box) -> Html {
  pictures = panels.map(panel => panel.view.picture())
  scale = figure.shared_scale(pictures, column(0))
  var parts = List<Html>()
  for i, panel in panels {
    box = column(i)
    parts.push(figure.draw(pictures[i], box, scale, outline_width, cube => panel.paint_of(cube)))
    parts.push(svg.text(box.center_x(), caption_baseline, caption_font, panel.caption))
  }

  Html.join(parts)
}

fn Panel.paint_of(self, cube: Int) -> Paint {
  if @is_red[cube] { figure.red } else { @body }
}
