// Cuts a song into phrases, and reads from its curve what's wished for each. Each phrase is a week
// on the chart. Throughout the code, `week` is a number that counts from 0, `phrase` is a Phrase,
// and `phrase_bars` is the length of a whole one.
import ./curve { Point, points }
import ./song { Song }

// `start` is the number of bars that come before it.
pub data Phrase { start: Int, bars: Int, wish: Int }

// If the song's bars don't divide into whole phrases, the last one is short.
pub fn of(song: Song) -> List<Phrase> { List.filled_by(count(song), week => at(song, week)) }

pub fn count(song: Song) -> Size { song.bars.ceil_div(song.phrase_bars) }

pub fn at(song: Song, week: Size) -> Phrase {
  start = week * song.phrase_bars
  Phrase { start, bars: min(song.phrase_bars, song.bars - start), wish: wish(song, week) }
}

// The week that a point of the curve is drawn over.
pub fn under(song: Song, point: Point) -> Size {
  claim result < count(song)

  // The point is as far along the curve as some moment of that week is along the song.
  claim result * song.phrase_bars * points <= point * song.bars
  claim point * song.bars < (result + 1) * song.phrase_bars * points

  point * song.bars / points / song.phrase_bars
}

// The points that are drawn over a week, from the first up to the end.
pub fn points_over(song: Song, week: Size) -> (Size, Size) {
  start = week * song.phrase_bars
  end = min(start + song.phrase_bars, song.bars)
  ((start * points).ceil_div(song.bars), (end * points).ceil_div(song.bars))
}

// The peak is the week under the curve's highest point. Going by each week's average instead
// could give the hook away before a narrow spike, which anyone would see as the peak.
pub fn peak(song: Song) -> Size { under(song, song.curve.summit()) }

// The peak aims for the very top of the curve, and any other week for the average over it.
fn wish(song: Song, week: Size) -> Int {
  if week == peak(song) { return song.curve.levels[song.curve.summit()] }
  (first, end) = points_over(song, week)
  song.curve.levels[first..end].sum(level => Int(level)) / (end - first)
}
