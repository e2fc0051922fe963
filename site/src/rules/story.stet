// Tells an arrangement's story, as a chart column would.
import ./arrangement { Arrangement }
import ./curve { chart_position }
import ./loops { Loop }
import ./song { Song }

pub fn place(level: Int) -> Text {
  if level == 0 { "off the chart" } else { "at No. {chart_position(level)}" }
}

pub fn career(track: Arrangement) -> Text {
  sections = track.sections
  if sections[track.peak].level == 0 { return "Nothing to chart yet. Give a loop some notes." }
  miss = sections.sum(section => (section.level - section.phrase.wish).abs())
  average = (F64(miss) / F64(sections.size)).to_fixed(1)
  "Starts {place(sections[0].level)} and peaks {place(sections[track.peak].level)} "
    + "in week {track.peak + 1} of {sections.size}. On average it's {average} places from your line."
}

// How long some bars take to play, such as "2:08".
pub fn clock(song: Song, bars: Int) -> Text {
  seconds = bars * 4 * 60 / song.tempo
  "{seconds / 60}:{(seconds % 60).zero_pad(2)}"
}

// The weeks that a loop plays in, such as "weeks 1, 2, 5".
pub fn appearances(track: Arrangement, part: Loop) -> Text {
  var weeks = List<Text>()
  for index, section in track.sections {
    if section.mix.has(part.slot) { weeks.push("{index + 1}") }
  }

  match weeks.size {
    0 => "no week"
    1 => "week {weeks[0]}"
    else => "weeks {weeks.join(", ")}"
  }
}
