// What a layer predicts, apart from one factor. No measurement tells apart layers of one shape.

import ./distance { Distance }
import ./layer { Layer, Point }

// There's one point for each place, with the total height there as a fraction of the highest.
pub type Shape { points: List<Point> }

// A shape leaves out lower heights, since a factor can round most of their digits away, or all.
const least_height = 1e-280

// Heights that differ by less than this fraction are the same, since most factors round them.
const height_margin = 1e-13

pub fn Shape.of(layer: Layer, shift: Distance) -> Shape {
  var points = List<Point>()
  for point in layer.points(shift) {
    if point.height < least_height { continue }
    if edit points.last() is some(last) and last.place == point.place {
      last.height += point.height
    } else {
      points.push(point)
    }
  }

  highest = points.max_by(point => point.height)?.height else panic("a layer has no strength")
  for edit point in points { point.height /= highest }
  Shape { points }
}

pub fn Shape.is_like(self, other: Shape) -> Bool {
  if @points.size != other.points.size { return false }
  for at, ours in @points {
    theirs = other.points[at]
    if ours.place != theirs.place { return false }
    if not ours.height.is_near(theirs.height, ours.height * height_margin) { return false }
  }

  true
}
