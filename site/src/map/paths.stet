// SVG path data. Many marks of one kind share a path, which keeps a drag smooth.
import ../rules/geometry { Point }

pub fn line(points: [Point]) -> Text {
  if points.is_empty() { return "" }
  "M" + points.map(point => "{point.x} {point.y}").join("L")
}

pub fn ring(points: [Point]) -> Text { line(points) + "Z" }

pub fn rings(all: [List<Point>]) -> Text { all.map(points => ring(points)).join("") }

pub fn lines(courses: [List<Point>]) -> Text { courses.map(course => line(course)).join("") }

// Draws a shape, given in relative commands, at each point.
pub fn marks(points: [Point], shape: Str) -> Text {
  points.map(point => "M{point.x} {point.y}{shape}").join("")
}

// A line of no length, which a round cap turns into a dot.
pub const dot = "h0"

// An arrowhead halfway from one point to another.
pub fn chevron(from: Point, to: Point) -> Text {
  heading = from.angle_to(to)
  tip = from.moved(from.meters_to(to) / 2.0 + 6.0, heading)
  line([tip.moved(16.0, heading + 2.5), tip, tip.moved(16.0, heading - 2.5)])
}

pub fn arrow(from: Point, to: Point) -> Text {
  heading = from.angle_to(to)
  line([from, to]) + line([to.moved(42.0, heading + 2.6), to, to.moved(42.0, heading - 2.6)])
}
