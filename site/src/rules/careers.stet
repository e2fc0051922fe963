// Ready-made curves, for someone to start from.
import ./curve { Curve, Level, Spot, points }

pub table Career  | label: Str {
  radio_staple    | "Radio staple"
  slow_burner     | "Slow burner"
  overnight_smash | "Overnight smash"
  comeback        | "Comeback"
  club_anthem     | "Club anthem"
}

// Each landmark is a percentage of the way through the song, and the level there.
fn landmarks(career: Career) -> List<(Int, Level)> {
  match career {
    :radio_staple => [
      (0, 14), (10, 32), (23, 46), (27, 72), (36, 76), (40, 44), (52, 60), (58, 28), (66, 42),
      (71, 100), (85, 94), (90, 56), (100, 12),
    ]
    :slow_burner => [(0, 6), (30, 24), (55, 46), (79, 72), (84, 100), (92, 96), (100, 18)]
    :overnight_smash => [(0, 34), (11, 54), (15, 100), (30, 92), (55, 58), (100, 6)]
    :comeback => [(0, 16), (22, 70), (32, 66), (48, 12), (60, 12), (73, 44), (77, 100), (100, 92)]
    :club_anthem => [
      (0, 18), (23, 52), (27, 80), (42, 80), (46, 16), (60, 50), (65, 100), (86, 98), (90, 52),
      (100, 20),
    ]
  }
}

pub fn Career.curve(self) -> Curve {
  spots =
    landmarks(self).map(((percent, level)) => Spot { point: percent * (points - 1) / 100, level })
  var drawn = Curve.flat(1)
  for index in 1..spots.size { drawn.draw(spots[index - 1], spots[index]) }
  drawn
}
