// Points in the picture, where y points down and angles go clockwise, in radians.

pub data Point { x: F64 = 0.0, y: F64 = 0.0 }
pub Point is vector

// One unit away from the origin, where an angle of zero is straight up.
pub fn Point.upward(angle: F64) -> Point { Point { x: angle.sin(), y: -angle.cos() } }

pub fn Point.length(self) -> F64 { @x.hypot(@y) }
pub fn Point.toward(self, other: Point, share: F64) -> Point { self + (other - self) * share }
pub fn Point.turned_right(self) -> Point { Point { x: -@y, y: @x } }
pub fn Point.svg(self) -> Text { "{@x.to_fixed(1)} {@y.to_fixed(1)}" }

pub data Area { left: F64, top: F64, width: F64, height: F64 }

pub fn blend(from: F64, to: F64, share: F64) -> F64 { from + (to - from) * share }

// Goes from 0 to 1, starting and stopping gently.
pub fn ease(share: F64) -> F64 {
  t = share.clamp(0.0, 1.0)
  t * t * (3.0 - 2.0 * t)
}

pub fn path_through(points: [Point]) -> Text { "M " + points.map(point => point.svg()).join(" L ") }
