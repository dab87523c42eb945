// A position or a step, with y pointing down. On the sign, dabs are one unit apart, and the origin
// is where the arms meet.
pub data Point { x: F64 = 0.0, y: F64 = 0.0 }
pub Point is vector

pub fn Point.new(x: F64, y: F64) -> Point { Point { x, y } }
pub fn Point.length(self) -> F64 { (@x * @x + @y * @y).sqrt() }
pub fn Point.angle(self) -> F64 { @y.atan2(@x) }
pub fn Point.dot(self, other: Point) -> F64 { @x * other.x + @y * other.y }

// A quarter turn clockwise.
pub fn Point.turned(self) -> Point { Point(-@y, @x) }

pub data Rect { left: F64, top: F64, right: F64, bottom: F64 }

pub fn Rect.around(center: Point, reach: F64) -> Rect {
  Rect { left: center.x, top: center.y, right: center.x, bottom: center.y }.grown(reach)
}

pub fn Rect.width(self) -> F64 { @right - @left }
pub fn Rect.height(self) -> F64 { @bottom - @top }

pub fn Rect.has(self, point: Point) -> Bool {
  @left <= point.x <= @right and @top <= point.y <= @bottom
}

pub fn Rect.distance_to(self, point: Point) -> F64 {
  (point - Point(point.x.clamp(@left, @right), point.y.clamp(@top, @bottom))).length()
}

pub fn Rect.grown(self, margin: F64) -> Rect {
  Rect {
    left: @left - margin,
    top: @top - margin,
    right: @right + margin,
    bottom: @bottom + margin,
  }
}

pub fn Rect.moved(self, step: Point) -> Rect {
  Rect {
    left: @left + step.x,
    top: @top + step.y,
    right: @right + step.x,
    bottom: @bottom + step.y,
  }
}

pub fn Rect.overlaps(self, other: Rect) -> Bool {
  @left < other.right and other.left < @right and @top < other.bottom and other.top < @bottom
}

pub fn Rect.scaled(self, factor: F64) -> Rect {
  Rect {
    left: @left * factor,
    top: @top * factor,
    right: @right * factor,
    bottom: @bottom * factor,
  }
}
