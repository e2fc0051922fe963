import ./curve { Curve }
import ./song { PhraseBars, SongBars }

test "ten bars make two whole phrases and a short one" {
  song = Song { title: "", curve: Curve.flat(40), bars: 10 }
  expect of(song).map(phrase => (phrase.start, phrase.bars)) == [(0, 4), (4, 4), (8, 2)]
}

test "a narrow spike is the peak, though an earlier week is higher on average" {
  var song = Song { title: "", curve: Curve.flat(10), bars: 16 }
  song.curve.nudge(24, 96, 70)
  song.curve.nudge(150, 151, 80)
  expect peak(song) == 3
  expect of(song).map(phrase => phrase.wish) == [45, 80, 10, 90]
}

test "every point is over the week that's under it" (bars: SongBars, phrase_bars: PhraseBars) {
  song = Song { title: "", curve: Curve.flat(40), bars, phrase_bars }
  for point in 0..points {
    (first, end) = points_over(song, under(song, point))
    expect first <= point < end
  }

  expect of(song).all(phrase => phrase.wish == 40)
}
