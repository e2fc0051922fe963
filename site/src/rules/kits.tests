import ./arrangement { arrange }
import ./samples { stairs }

test "each kit follows each career to within six places, on average" {
  song = Song {
    ..each(Kit.synth_pop, Kit.bedroom_soul, Kit.house).song(),
    curve: Career.all[each(0..5)].curve(),
  }

  sections = arrange(song).sections
  expect sections.sum(section => (section.level - section.phrase.wish).abs()) <= 6 * sections.size
}

test "each kit reaches No. 1, and uses all of its loops on the way" {
  song = each(Kit.synth_pop, Kit.bedroom_soul, Kit.house).song()
  track = arrange(song)
  expect track.sections[track.peak].level == 100
  expect song.loops.all(part => track.sections.any(section => section.mix.has(part.slot)))
}

test "the crowned hook stays for as long as the song is near the top" {
  track = arrange(Kit.synth_pop.song())
  expect track.sections[track.peak..].map(section => section.mix.has(7))
    == [true, true, true, false, false]
}

test "a long quiet stretch doesn't flicker between two loops that measure alike" {
  quiet = arrange(Song { ..Kit.synth_pop.song(), curve: stairs([12, 100]) }).sections[..8]
  expect quiet.all(section => section.mix == quiet[0].mix)
}

// A line for each kit, career and phrase, as it comes, with a rival for the crowned hook, and with
// a tick in place of the crown. Each week is its mix and its level.
fn all_arrangements() -> List<Text> {
  var lines = List<Text>()
  for kit in [Kit.synth_pop, Kit.bedroom_soul, Kit.house] {
    for career in Career.all {
      for phrase_bars in [4, 8] {
        usual = Song { ..kit.song(), curve: career.curve(), phrase_bars }
        hook = usual.crowned else panic("each kit has a crowned hook")
        with_rival = Song { ..usual, rivals: usual.rivals + [(1, hook)] }
        for song in [usual, with_rival, Song { ..usual, crowned: none, ticked: [hook] }] {
          lines.push(arrange(song).sections.map(it => "{it.mix.bits}:{it.level}").join(" "))
        }
      }
    }
  }

  lines
}

// The last version without marks wrote this. Don't write it afresh.
const recorded: Str = embed "../golden/arrangements.txt"

test "a song with no marks is arranged as it was before there were any" {
  expect all_arrangements() == recorded.lines().map(line => copy line)
}

expect Kit.all.all(kit => kit.song().swing == :off)
