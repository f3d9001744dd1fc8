// Checks a figure as it's drawn against the solid that it's meant to show. It works out for itself
// which faces are in front. Only the areas come from the program's polygon module.
import ./examinee { Chain, read_chain }
import ./polygon { Point, Polygon }
import ./printout { Color, Figure, Patch, bounds_of }
import ./space { Vector }

// How far a corner may be from its place on the page. The SVG's coordinates are rounded, and so
// were those that the solid was read from.
const slack = 0.2

// A face of the solid, placed on the page. Its corners run counterclockwise.
data Side { cube: Int, normal: Vector, corners: List<Vector> }

// A polygon, and the cube of the chain that it belongs to. Areas are in faces.
pub data Sighting { cube: Int, color: Color, shown_area: F64 }

pub data Inspection { sightings: List<Sighting>, hidden_area: F64 }

pub fn Inspection.area_of(self, cube: Int) -> F64 {
  @sightings.filter(seen => seen.cube == cube).sum(seen => seen.shown_area)
}

// The outer faces that don't look away from the viewer, moved to where the figure is.
fn sides_of(chain: Chain, scale: F64, figure: Figure) -> List<Side> {
  cubes = chain.cubes()
  axes = chain.frame()
  var sides = List<Side>()
  for index, cube in cubes {
    for i, axis in axes {
      for normal in [axis, axis.times(-1.0)] {
        is_inner = cubes.any(other => other.to(cube.plus(normal)).length() < 0.5)
        if is_inner or normal.z < -0.003 { continue }
        across = axes[(i + 1) % 3].times(0.5)
        upward = normal.cross(across)
        center = cube.plus(normal.times(0.5))
        corners = [(1.0, 1.0), (-1.0, 1.0), (-1.0, -1.0), (1.0, -1.0)].map(
          ((a, b)) => center.plus(across.times(a)).plus(upward.times(b)).times(scale)
        )
        sides.push(Side { cube: index, normal, corners })
      }
    }
  }

  shift = bounds_of(sides.flat_map(side => side.corners)).center().to(figure.bounds().center())
  sides.map(side => Side { ..side, corners: side.corners.map(corner => corner.plus(shift)) })
}

// How far apart two outlines are on the page, whichever corner each starts at.
fn Side.distance_to(self, corners: [Vector]) -> F64 {
  var least = F64.infinity()
  for start in 0..4 {
    var most = 0.0
    for i, corner in @corners {
      other = corners[(start + i) % 4]
      most = max(most, max((corner.x - other.x).abs(), (corner.y - other.y).abs()))
    }

    least = min(least, most)
  }

  least
}

// How far a point on the page is inside an outline. It's negative outside.
fn inset(corners: [Vector], point: Vector) -> F64 {
  var least = F64.infinity()
  for i, from in corners {
    to = corners[(i + 1) % 4]
    (dx, dy) = (to.x - from.x, to.y - from.y)
    left = dx * (point.y - from.y) - dy * (point.x - from.x)
    least = min(least, left / max((dx * dx + dy * dy).sqrt(), 1e-9))
  }

  least
}

// How near to the viewer this side's plane is, behind a point on the page.
fn Side.depth_at(self, point: Vector) -> F64 {
  gap = @corners[0].to(point)
  @corners[0].z - (@normal.x * gap.x + @normal.y * gap.y) / @normal.z
}

// Tries a point near each corner of each side, unless it's too close to an edge to call.
fn expect_the_nearest_on_top(sides: [Side], painted: [Side]) {
  for side in sides {
    for i, corner in side.corners {
      point = corner.plus(corner.to(side.corners[(i + 2) % 4]).times(0.2))
      reached = sides.filter(other => inset(other.corners, point) > -slack)
      if reached.any(other => inset(other.corners, point) < slack) { continue }
      nearest = reached.max_by(other => other.depth_at(point))
      expect painted.last_where(other => inset(other.corners, point) > 0.0) == nearest
    }
  }
}

fn distance_to_outline(corners: [Vector], point: Vector) -> F64 {
  var least = F64.infinity()
  for i, from in corners {
    edge = from.to(corners[(i + 1) % 4])
    share = (from.to(point).dot(edge) / max(edge.dot(edge), 1e-9)).clamp(0.0, 1.0)
    least = min(least, from.plus(edge.times(share)).to(point).length())
  }

  least
}

// Whether any of the first patch's color is left when they've all been painted and outlined. It
// tries a Fibonacci lattice of points, which even a thin strip can't slip through.
fn shows_its_color(patches: [Patch], outline_width: F64) -> Bool {
  corners = patches[0].corners
  any i in 0..987 {
    across = corners[0].to(corners[1]).times(F64((493 + i * 610) % 987) / 987.0)
    upward = corners[0].to(corners[3]).times(F64((493 + i) % 987) / 987.0)
    point = corners[0].plus(across).plus(upward)
    patches.all(patch => distance_to_outline(patch.corners, point) > outline_width / 2.0)
      and patches[1..].all(patch => inset(patch.corners, point) <= 0.0)
  }
}

// Expects the figure to be a true picture of the chain, at this scale, with some of each cube's
// color left. Says how much of each shows.
pub fn inspect(figure: Figure, chain: Chain, scale: F64) -> Inspection {
  sides = sides_of(chain, scale, figure)
  painted = figure.patches.map(patch => {
    side = sides.min_by(side => side.distance_to(patch.corners)) else panic("a solid has sides")
    expect patch.corners.size == 4 and side.distance_to(patch.corners) < slack
    copy side
  })

  expect_the_nearest_on_top(sides, painted)
  for cube in 0..=chain.steps.size {
    expect any i in 0..painted.size {
      painted[i].cube == cube and shows_its_color(figure.patches[i..], figure.outline_width)
    }
  }

  outlines = figure.patches.map(patch => Polygon {
    corners: patch.corners.map(corner => Point { x: corner.x / scale, y: corner.y / scale }),
  })

  sightings = List.filled_by(painted.size, i => Sighting {
    cube: painted[i].cube,
    color: figure.patches[i].color,
    shown_area: outlines[i].uncovered_area(outlines[i + 1..]),
  })

  facing_area = sides.sum(side => max(side.normal.z, 0.0))
  Inspection { sightings, hidden_area: facing_area - sightings.sum(seen => seen.shown_area) }
}

// Each limit here is the sheet's in NOTES.md, less what the SVG's rounding can take off it.
pub fn expect_a_clear_view(figure: Figure, scale: F64) {
  chain = read_chain(figure)
  seen = inspect(figure, chain, scale)
  for cube in 0..=chain.steps.size { expect seen.area_of(cube) > 0.345 }
  expect seen.hidden_area < 1.02
  expect chain.frame().all(axis => axis.z.abs() > 0.295)
  expect_no_false_joint(chain)
}

// Two cubes that look as if they share a face really do.
fn expect_no_false_joint(chain: Chain) {
  cubes = chain.cubes()
  for axis in chain.frame() {
    for cube in cubes {
      for other in cubes {
        gap = cube.plus(axis).to(other)
        if gap.length() > 0.5 { expect gap.x.hypot(gap.y) > 0.19 }
      }
    }
  }
}
