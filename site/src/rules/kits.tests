import ./arrangement { arrange }
import ./samples { stairs }

test "each kit follows each career to within six places, on average" {
  song = Song {
    ..each(Kit.synth_pop, Kit.bedroom_soul, Kit.house).song(),
    curve: Career.all[each(0..5)].curve(),
  }

  sections = arrange(song).sections
  expect sections.sum(section => (section.level - section.phrase.wish).abs()) <= 6 * sections.size
}

test "each kit reaches No. 1, and uses all of its loops on the way" {
  song = each(Kit.synth_pop, Kit.bedroom_soul, Kit.house).song()
  track = arrange(song)
  expect track.sections[track.peak].level == 100
  expect song.loops.all(part => track.sections.any(section => section.mix.has(part.slot)))
}

test "the reserved hook stays for as long as the song is near the top" {
  track = arrange(Kit.synth_pop.song())
  expect track.sections[track.peak..].map(section => section.mix.has(7))
    == [true, true, true, false, false]
}

test "a long quiet stretch doesn't flicker between two loops that measure alike" {
  quiet = arrange(Song { ..Kit.synth_pop.song(), curve: stairs([12, 100]) }).sections[..8]
  expect quiet.all(section => section.mix == quiet[0].mix)
}
