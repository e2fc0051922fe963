import ../rules/instruments { Drum, Instrument }
import ../rules/loops { Loop }
import ../rules/notation { line }
import ../rules/samples { quintet }
import ../rules/score { Bar, Sound }
import ../rules/song { Song }

// At 150 beats a minute, a step is a tenth of a second.
const frames_per_step = 4410

fn one_note(sound: Sound, step: Int = 0, length: Int = 1) -> Score {
  Score { tempo: 150, bars: [Bar { played: [], added: [Strike { sound, step, length }] }] }
}

fn left_channel(edit player: Player, steps: Size) -> List<F64> {
  var block = List.filled(2 * steps * frames_per_step, F32(0.0))
  player.fill(edit block)
  List.filled_by(block.size / 2, frame => F64(block[2 * frame]))
}

fn loudest(edit player: Player, steps: Size) -> F64 {
  var most = 0.0
  for sample in left_channel(edit player, steps) { most = max(most, sample.abs()) }
  most
}

test "every instrument sounds on its step, and has died away by the end of the next bar" {
  var player = Player()
  player.start(one_note(:tone(Instrument.all[each(1..9)], 57), step: 2))
  expect loudest(edit player, 2) < 0.0001
  expect 0.02 < loudest(edit player, 1) < 0.7
  _ = loudest(edit player, 28)
  expect loudest(edit player, 1) < 0.0001 and player.voices.is_empty()
}

test "every drum can be heard" {
  var player = Player()
  player.start(one_note(:drum(Drum.all[each(0..8)])))
  expect 0.05 < loudest(edit player, 1) < 0.7
}

test "the A below middle C has 220 cycles a second" {
  var player = Player()
  player.start(one_note(:tone(:round_bass, 57), length: 16))
  _ = left_channel(edit player, 2)
  second = left_channel(edit player, 10)
  expect List.filled_by(second.size - 1, at => second[at] < 0.0 <= second[at + 1]).count(it => it)
    == 220
}

test "a score comes round again only if it repeats" {
  repeats = each(true, false)
  var player = Player()
  player.start(one_note(:drum(:kick)), repeats: repeats)
  _ = loudest(edit player, 16)
  expect (loudest(edit player, 1) > 0.1) == repeats
}

test "stopping ends a held note" {
  var player = Player()
  player.start(one_note(:tone(:saw_bass, 40), length: 16))
  expect loudest(edit player, 1) > 0.1
  player.stop()
  _ = loudest(edit player, 1)
  expect loudest(edit player, 1) < 0.0001
}

test "an edit starts the phrase again only if it changes who plays in that phrase" {
  var player = Player()
  player.start(Score.of(quintet([30, 46, 100])), bar: 6)
  player.obey(:swap(Frozen.of(Score.of(quintet([65, 46, 100])))))
  expect player.position == 6.0 * 16.0
  player.obey(:swap(Frozen.of(Score.of(quintet([65, 65, 100])))))
  expect player.position == 4.0 * 16.0
}

test "a held note still ends on its step if the tempo goes up" {
  held = one_note(:tone(:saw_bass, 40), length: 16)
  var player = Player()
  player.start(Score { ..held, tempo: 75 })
  _ = loudest(edit player, 2)
  player.obey(:swap(Frozen.of(held)))
  _ = loudest(edit player, 14)
  expect loudest(edit player, 2) > 0.1
  expect loudest(edit player, 1) < 0.001
}

test "a held note ends with the song, if that's cut short in the middle of its week" {
  drone = Loop {
    slot: 0,
    name: "",
    instrument: :saw_bass,
    bars: 2,
    notes: line("7" + "-".repeat(31)),
  }

  song = Song { ..quintet([50, 50, 50]), tempo: 150, loops: [drone] }
  var player = Player()
  player.start(Score.of(song), bar: 8)
  _ = loudest(edit player, 2)
  player.obey(:swap(Frozen.of(Score.of(Song { ..song, bars: 9 }))))
  expect loudest(edit player, 17) > 0.1
  expect loudest(edit player, 1) < 0.001
}

test "an edit that comes before a week's first sample is judged by that week" {
  var player = Player()
  player.start(Score.of(quintet([30, 46, 100])), bar: 4)
  player.obey(:swap(Frozen.of(Score.of(quintet([65, 46, 100])))))
  expect player.position == 4.0 * 16.0
}
