// Geometry for drawing the route as a circle round (0, 0). Angles are in turns, clockwise from the
// top.

import math

pub data Point { x: F64, y: F64 }

pub fn point(turn: F64, radius: F64) -> Point {
  angle = turn * math.tau
  Point { x: tenths(radius * angle.sin()), y: tenths(-radius * angle.cos()) }
}

// Adding zero turns -0 into 0.
fn tenths(number: F64) -> F64 { (number * 10.0).round() / 10.0 + 0.0 }

fn place(turn: F64, radius: F64) -> Text {
  at = point(turn, radius)
  "{at.x.to_fixed(1)} {at.y.to_fixed(1)}"
}

// Goes on from where a path is. The turn has to be less than a whole one.
fn curve(from: F64, to: F64, radius: F64) -> Text {
  size = radius.to_fixed(1)
  is_long = if (to - from).abs() > 0.5 { 1 } else { 0 }
  is_clockwise = if to > from { 1 } else { 0 }
  "A{size} {size} 0 {is_long} {is_clockwise} {place(to, radius)}"
}

pub fn arc(from: F64, to: F64, radius: F64) -> Text {
  "M{place(from, radius)}{curve(from, to, radius)}"
}

// The part of a ring that's between two angles and two radii.
pub fn wedge(from: F64, to: F64, inner: F64, outer: F64) -> Text {
  "{arc(from, to, outer)}L{place(to, inner)}{curve(to, from, inner)}Z"
}

expect arc(0.0, 0.75, 10.0) == "M0.0 -10.0A10.0 10.0 0 1 1 -10.0 0.0"

expect wedge(0.25, 0.5, 5.0, 10.0)
  == "M10.0 0.0A10.0 10.0 0 0 1 0.0 10.0L0.0 5.0A5.0 5.0 0 0 0 5.0 0.0Z"
