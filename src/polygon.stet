// Convex polygons in the picture's plane, and how much of one is left when others cover it.

pub data Point { x: F64, y: F64 }

// The corners run counterclockwise, with y pointing up.
pub data Polygon { corners: List<Point> }

// A piece with less area than this is only rounding, as along the edge that two faces share.
const sliver = 1e-9

// Positive if `point` is left of the line, and negative if it's to the right.
fn side(from: Point, to: Point, point: Point) -> F64 {
  (to.x - from.x) * (point.y - from.y) - (to.y - from.y) * (point.x - from.x)
}

fn Polygon.corner_after(self, index: Int) -> Point { @corners[(index + 1) % @corners.size] }

pub fn Polygon.area(self) -> F64 {
  var doubled = 0.0
  for i, corner in @corners { doubled += side(@corners[0], corner, @corner_after(i)) }
  doubled / 2.0
}

// The part that's left of the line, which may have no corners.
fn Polygon.left_of(self, from: Point, to: Point) -> Polygon {
  var corners = List<Point>()
  for i, start in @corners {
    end = @corner_after(i)
    start_side = side(from, to, start)
    end_side = side(from, to, end)
    if start_side > 0.0 { corners.push(start) }
    if (start_side > 0.0) != (end_side > 0.0) {
      share = start_side / (start_side - end_side)
      corners.push(Point {
        x: start.x + (end.x - start.x) * share,
        y: start.y + (end.y - start.y) * share,
      })
    }
  }

  Polygon { corners }
}

// What `cover` leaves of this polygon, in convex pieces that don't overlap.
fn Polygon.without(self, cover: Polygon) -> List<Polygon> {
  var pieces = List<Polygon>(), rest = self
  for i, from in cover.corners {
    to = cover.corner_after(i)
    outside = rest.left_of(to, from)
    if outside.area() > sliver { pieces.push(outside) }
    rest = rest.left_of(from, to)

    // The cover misses this polygon, so it needn't be cut up.
    if rest.area() <= sliver { return [self] }
  }

  pieces
}

fn Polygon.is_beyond_an_edge_of(self, other: Polygon) -> Bool {
  any i, from in other.corners {
    @corners.all(corner => side(from, other.corner_after(i), corner) <= 0.0)
  }
}

// The area that none of `covers` hides. It's exactly 0 if they hide it all.
pub fn Polygon.uncovered_area(self, covers: [Polygon]) -> F64 {
  var pieces: List<Polygon> = [self]
  for cover in covers {
    if @is_beyond_an_edge_of(cover) { continue }  // Most are, and this is quicker than cutting.
    pieces = pieces.flat_map(piece => piece.without(cover))
  }

  pieces.sum(piece => piece.area())
}
