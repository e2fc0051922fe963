// The excitement that someone wishes for, from the start of their song to its end.
import bytes { Bytes }
import json { Json }

// Excitement is shown as a place on a chart of 100, where level 100 is No. 1.
pub const top_level = 100
pub type Level = Int where 1 <= it <= top_level

pub fn chart_position(level: Int) -> Int { top_level + 1 - level }

// A curve has the same number of points however long the song is, so it stretches to fit.
pub const points = 192
pub type Point = Int where 0 <= it < points

pub data Spot { point: Point, level: Level }

pub data Curve is Json, Bytes { levels: List<Level> } where levels.size == points

pub fn Curve.flat(level: Level) -> Curve { Curve { levels: List.filled(points, level) } }

// Draws a straight line over the curve, from left to right or from right to left.
pub fn Curve.draw(edit self, from: Spot, to: Spot) {
  span = (to.point - from.point).abs()
  for point in min(from.point, to.point)..=max(from.point, to.point) {
    to_go = (to.point - point).abs()
    @levels[point] = to.level + (from.level - to.level) * to_go / max(span, 1)
  }
}

// Raises the points from `first` up to `end`, or lowers them, as far as the chart allows.
pub fn Curve.nudge(edit self, first: Size, end: Size, change: Int) {
  for point in first..end {
    @levels[point] = (@levels[point] + change).clamp(1, top_level)
  }
}

// The highest point. If the curve climbs to that height more than once, it's where the last such
// climb arrives, so that the best is saved for last.
pub fn Curve.summit(self) -> Point {
  claim every point in 0..points { @levels[point] <= @levels[result] }
  claim result == 0 or @levels[result - 1] < @levels[result]
  claim every point in result + 1..points {
    if @levels[point] == @levels[result] { @levels[point - 1] == @levels[result] }
  }

  var summit: Point = 0
  for point in 1..points {
    is_climbing = @levels[point] > @levels[point - 1]
    if is_climbing and @levels[point] >= @levels[summit] { summit = point }
  }

  summit
}
