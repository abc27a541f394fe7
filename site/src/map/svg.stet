// Writes points as the text of SVG attributes.
import ../ice/point { Point }

pub fn pair(point: Point) -> Text { "{point.x.to_fixed(2)},{point.y.to_fixed(2)}" }
pub fn points(line: [Point]) -> Text { line.map(pair).join(" ") }
pub fn closed_path(corners: [Point]) -> Text { "M{points(corners)}Z" }
pub fn moved(to: Point) -> Text { "translate({pair(to)})" }
pub fn placed(at: Point, degrees: F64) -> Text { "{moved(at)} rotate({degrees.to_fixed(2)})" }

expect closed_path([Point(1.0, 2.0), Point(3.456, -4.0)]) == "M1.00,2.00 3.46,-4.00Z"
