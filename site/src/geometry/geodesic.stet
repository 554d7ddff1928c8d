// The straight lines of the half-plane, along which the tiles' edges and the root's hops both run.
import math { pi }

import ./point { Point }
import ./viewport { Viewport }

// Browsers draw huge shapes badly, so a path is kept within this many pixels of the picture.
const reach = 4000.0
const pieces_of_huge_arc = 16

// A half circle that stands on the real axis.
pub data Arch { center: F64, radius: F64 }

// Returns none if one point is right above the other, since that geodesic is a vertical line.
pub fn arch_through(from: Point, to: Point) -> Arch? {
  (run, rise) = (to.x - from.x, to.y - from.y)
  if run.abs() <= 1e-9 * rise.abs() { return none }
  center = (from.x + to.x + rise * (from.y + to.y) / run) / 2.0
  Arch { center, radius: (from.x - center).hypot(from.y) }
}

pub fn Arch.covers(self, point: Point) -> Bool { (point.x - @center).hypot(point.y) < @radius }

fn Arch.angle(self, point: Point) -> F64 { point.y.atan2(point.x - @center) }

fn Arch.point(self, angle: F64) -> Point {
  Point { x: @center + @radius * angle.cos(), y: @radius * angle.sin() }
}

// Returns the point that is this share of the way along the geodesic, by its length on the screen.
pub fn along(from: Point, to: Point, share: F64) -> Point {
  arch = arch_through(from, to) else return Point { x: to.x, y: from.y + (to.y - from.y) * share }
  arch.point(arch.angle(from) + (arch.angle(to) - arch.angle(from)) * share)
}

// Returns the top of the geodesic, if that's between its ends.
pub fn summit(from: Point, to: Point) -> Point? {
  arch = try arch_through(from, to)
  if (from.x < arch.center) == (to.x < arch.center) { return none }
  Point { x: arch.center, y: arch.radius }
}

// Returns an SVG path that joins the points by geodesics.
pub fn path_through(viewport: Viewport, points: [Point]) -> Text {
  var path = "M{place(viewport, points[0])}"
  for at in 1..points.size { path += segment(viewport, points[at - 1], points[at]) }
  path
}

fn segment(viewport: Viewport, from: Point, to: Point) -> Text {
  arch = arch_through(from, to) else return "L{place(viewport, to)}"
  extent = ((arch.center - viewport.left()).abs() + arch.radius) * viewport.scale()
  if extent > reach { return huge_arc(viewport, arch, from, to) }

  radius = tenths(arch.radius * viewport.scale())
  arc = "A{radius} {radius} 0 0 {if from.x < to.x { 1 } else { 0 }} "
  top = summit(from, to) else return arc + place(viewport, to)

  // Rounding moves an arc that's nearly a half circle by several pixels, so it's cut at its top.
  arc + place(viewport, top) + arc + place(viewport, to)
}

// Only the feet of a huge arch can show, so they get all of its short lines.
fn huge_arc(viewport: Viewport, arch: Arch, from: Point, to: Point) -> Text {
  foot = min(1.0, 1.1 * viewport.eye.y / arch.radius).asin()
  var angles = List<F64>()
  for piece in 1..=pieces_of_huge_arc {
    angle = foot * F64(piece) / F64(pieces_of_huge_arc)
    angles += [angle, pi - angle]
  }

  (first, last) = (arch.angle(from), arch.angle(to))
  angles.retain(angle => min(first, last) < angle < max(first, last))
  angles.sort_with((one, other) => if first < last { one < other } else { other < one })
  corners = angles.map(angle => arch.point(angle)) + [to]
  corners.map(corner => "L{place(viewport, corner)}").join("")
}

// Returns a point's pixel, as it's written in an SVG path.
pub fn place(viewport: Viewport, point: Point) -> Text {
  pixel = viewport.pixel(point)
  "{tenths(pixel.x.clamp(-reach, reach))} {tenths(max(pixel.y, -reach))}"
}

fn tenths(pixels: F64) -> Text { pixels.to_fixed(1) }
