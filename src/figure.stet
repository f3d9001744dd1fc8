// Draws a picture as shaded SVG polygons.
import markup
import ./polygon { Point }
import ./space { Vector }
import ./svg { Box }
import ./view { Face, Picture }

// The colors of a face that's turned away from the light, and of one that's turned to it.
pub data Paint { dark: [u8; 3], light: [u8; 3] }

pub const blue = Paint { dark: [84, 128, 172], light: [232, 242, 251] }
pub const amber = Paint { dark: [200, 128, 40], light: [255, 241, 205] }
pub const red = Paint { dark: [168, 48, 38], light: [250, 160, 140] }

const toward_light = Vector { x: -0.35, y: 0.8, z: 0.5 }.unit()

// The longest that a cube's edge is drawn.
const largest_scale = 26.0

data Bounds { center: Point, width: F64, height: F64 }

fn bounds_of(picture: Picture) -> Bounds {
  var left = F64.infinity(), right = -F64.infinity()
  var bottom = F64.infinity(), top = -F64.infinity()
  for face in picture.faces {
    for corner in face.outline.corners {
      left = min(left, corner.x)
      right = max(right, corner.x)
      bottom = min(bottom, corner.y)
      top = max(top, corner.y)
    }
  }

  center = Point { x: (left + right) / 2.0, y: (bottom + top) / 2.0 }
  Bounds { center, width: right - left, height: top - bottom }
}

// The scale at which each picture fits a box. Sharing one keeps all the cubes the same size.
pub fn shared_scale(pictures: [Picture], box: Box) -> F64 {
  var scale = largest_scale
  for picture in pictures {
    bounds = bounds_of(picture)
    scale = min(scale, min(box.width / bounds.width, box.height / bounds.height))
  }

  scale
}

// Draws a picture in the middle of a box. `paint_of` takes a cube's position in its shape.
pub fn draw(
  picture: Picture,
  box: Box,
  scale: F64,
  outline_width: F64,
  paint_of: fn(Int) -> Paint,
) -> Html {
  center = bounds_of(picture).center
  var polygons = List<Html>()
  for face in picture.faces {
    points = face.outline.corners.map(
      corner => svg.point(
        box.center_x() + (corner.x - center.x) * scale,
        box.center_y() - (corner.y - center.y) * scale,
      )
    )
    fill = shade(face, paint_of(face.cube))
    polygons.push("<polygon points=\"{points.join(" ")}\" fill=\"{fill}\"/>\n")
  }

  "<g class=\"figure\" stroke=\"{svg.ink}\" stroke-width=\"{svg.number(outline_width)}\">\n{polygons}</g>\n"
}

fn shade(face: Face, paint: Paint) -> Text {
  // Faces that are turned well away from the light all get the dark color.
  brightness = ((face.normal.dot(toward_light) + 0.5) / 1.5).clamp(0.0, 1.0)
  var color = "#"
  for channel in 0..3 {
    dark = F64(paint.dark[channel])
    level = dark + (F64(paint.light[channel]) - dark) * brightness
    color.add(level.to_int_clamped(0, 255).hex(2))
  }

  color
}
