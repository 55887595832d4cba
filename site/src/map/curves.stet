// The shape of a wire that goes through a layout's points.
import ./layout { Point }

// A curl is pulled out to the right by this much, and so gets three quarters of the way there.
const curl_pull = 34.0
const curl_depth = 0.75 * curl_pull

// Its middle is taken to be a little inside its tip, so that what's drawn there sits on the bend.
const curl_middle = curl_depth - 3.5

// A link from an address to itself is a curl, which leaves a box's side and comes back to it.
pub fn is_curl(points: [Point]) -> Bool { points is [from, to] and from.x == to.x }

pub fn tip_faces_right(points: [Point]) -> Bool { points[0].x < points[points.size - 1].x }

// Returns the middle of a wire's first stretch, which is where its scissors go.
pub fn middle_of(points: [Point]) -> Point {
  Point {
    x: (points[0].x + points[1].x) / 2.0 + (if is_curl(points) { curl_middle } else { 0.0 }),
    y: (points[0].y + points[1].y) / 2.0,
  }
}

// Returns an SVG path.
pub fn curve(points: [Point]) -> Text {
  if is_curl(points) { return curl(points[0], points[1]) }

  var path = "M {points[0].x} {points[0].y}"
  for at in 1..points.size {
    (from, to) = (points[at - 1], points[at])
    middle = (from.x + to.x) / 2.0
    path.add(" C {middle} {from.y} {middle} {to.y} {to.x} {to.y}")
  }

  path
}

fn curl(from: Point, to: Point) -> Text {
  "M {from.x} {from.y} C {from.x + curl_pull} {from.y} {to.x + curl_pull} {to.y} {to.x} {to.y}"
}
