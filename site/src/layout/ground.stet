// The pavement, which bends from a straight line into a full circle.
import math { pi }
import ./point { Point, blend }

// The shape of the picture. Once it has curled, the street goes round a plaza at `plaza_y`, and its
// houses are no taller than `round_house`.
pub table Stage | width: F64 | height: F64 | plaza_y: F64 | plaza_radius: F64 | round_house: F64 {
  wide          | 1200.0     | 760.0       | 380.0        | 195.0             | 145.0
  tall          | 600.0      | 860.0       | 565.0        | 150.0             | 100.0
}

const pavement_depth = 56.0

pub fn Stage.pavement_y(self) -> F64 { @height - pavement_depth }
pub fn Stage.plaza(self) -> Point { Point { x: @width / 2.0, y: @plaza_y } }

// `curl` is 0 for a straight street, and 1 for a circle.
pub data Ground { stage: Stage, curl: F64 }

pub fn Ground.length(self) -> F64 { blend(@stage.width, 2.0 * pi * @stage.plaza_radius, @curl) }

// How far something leans that stands `along` the street, from -0.5 at its left end to 0.5.
pub fn Ground.lean(self, along: F64) -> F64 { 2.0 * pi * @curl * along }

pub fn Ground.point(self, along: F64, height: F64 = 0.0) -> Point {
  middle_x = @stage.width / 2.0
  if @curl < 0.0001 {
    return Point { x: middle_x + along * @length(), y: @stage.pavement_y() - height }
  }

  // The two ends stay low while the middle arches up, so that the street never leaves the picture.
  radius = @length() / (2.0 * pi * @curl)
  ends_y = blend(@stage.pavement_y(), @stage.plaza_y + @stage.plaza_radius, @curl.powi(3))
  center = Point { x: middle_x, y: ends_y + radius * @lean(0.5).cos() }
  center + Point.upward(@lean(along)) * (radius + height)
}

// A line along the whole street, at this depth below the doorsteps.
pub fn Ground.edge(self, depth: F64) -> List<Point> {
  List.filled_by(97, i => @point(F64(i) / 96.0 - 0.5, height: -depth))
}

// The pavement deepens as it curls, until it fills the plaza.
pub fn Ground.outline(self) -> List<Point> {
  @edge(0.0) + @edge(blend(pavement_depth, @stage.plaza_radius, @curl * @curl)).reversed()
}
