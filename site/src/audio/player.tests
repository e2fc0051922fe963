import ../rules/instruments { Drum, Instrument }
import ../rules/loops { Loop }
import ../rules/notation { line }
import ../rules/samples { quintet, shuffle }
import ../rules/song { Song }
import ../rules/strikes { Bar, Sound }
import ../rules/swing { Swing }
import ./ear { hat_times }

// At 150 beats a minute, a step is a tenth of a second.
const frames_per_step = 4410

fn one_note(sound: Sound, step: Int = 0, length: Int = 1) -> Score {
  Score { tempo: 150, bars: [Bar { played: [], added: [Strike { sound, step, length }] }] }
}

fn left_channel(edit player: Player, steps: Size) -> List<F64> {
  left_frames(edit player, steps * frames_per_step)
}

fn left_frames(edit player: Player, frames: Size) -> List<F64> {
  var block = List.filled(2 * frames, F32(0.0))
  player.fill(edit block)
  List.filled_by(block.size / 2, frame => F64(block[2 * frame]))
}

fn loudest(edit player: Player, steps: Size) -> F64 {
  var most = 0.0
  for sample in left_channel(edit player, steps) { most = max(most, sample.abs()) }
  most
}

test "every instrument sounds on its step, and has died away by the end of the next bar" {
  var player = Player()
  player.start(one_note(:tone(Instrument.all[each(1..9)], 57), step: 2))
  expect loudest(edit player, 2) < 0.0001
  expect 0.02 < loudest(edit player, 1) < 0.7
  _ = loudest(edit player, 28)
  expect loudest(edit player, 1) < 0.0001 and player.voices.is_empty()
}

test "every drum can be heard" {
  var player = Player()
  player.start(one_note(:drum(Drum.all[each(0..8)])))
  expect 0.05 < loudest(edit player, 1) < 0.7
}

test "the A below middle C has 220 cycles a second" {
  var player = Player()
  player.start(one_note(:tone(:round_bass, 57), length: 16))
  _ = left_channel(edit player, 2)
  second = left_channel(edit player, 10)
  expect List.filled_by(second.size - 1, at => second[at] < 0.0 <= second[at + 1]).count(it => it)
    == 220
}

test "a score comes round again only if it repeats" {
  repeats = each(true, false)
  var player = Player()
  player.start(one_note(:drum(:kick)), repeats: repeats)
  _ = loudest(edit player, 16)
  expect (loudest(edit player, 1) > 0.1) == repeats
}

test "stopping ends a held note" {
  var player = Player()
  player.start(one_note(:tone(:saw_bass, 40), length: 16))
  expect loudest(edit player, 1) > 0.1
  player.stop()
  _ = loudest(edit player, 1)
  expect loudest(edit player, 1) < 0.0001
}

test "an edit starts the week again only if it changes who plays in that week" {
  var player = Player()
  player.start(Score.of(quintet([30, 46, 100])), bar: 6)
  player.obey(:swap(Frozen.of(Score.of(quintet([65, 46, 100])))))
  expect player.position == 6.0 * 16.0
  player.obey(:swap(Frozen.of(Score.of(quintet([65, 65, 100])))))
  expect player.position == 4.0 * 16.0
}

test "a held note still ends on its step if the tempo goes up" {
  held = one_note(:tone(:saw_bass, 40), length: 16)
  var player = Player()
  player.start(Score { ..held, tempo: 75 })
  _ = loudest(edit player, 2)
  player.obey(:swap(Frozen.of(held)))
  _ = loudest(edit player, 14)
  expect loudest(edit player, 2) > 0.1
  expect loudest(edit player, 1) < 0.001
}

test "a held note ends with the song, if that's cut short in the middle of its week" {
  drone = Loop {
    slot: 0,
    name: "",
    instrument: :saw_bass,
    bars: 2,
    notes: line("7" + "-".repeat(31)),
  }

  song = Song { ..quintet([50, 50, 50]), tempo: 150, loops: [drone] }
  var player = Player()
  player.start(Score.of(song), bar: 8)
  _ = loudest(edit player, 2)
  player.obey(:swap(Frozen.of(Score.of(Song { ..song, bars: 9 }))))
  expect loudest(edit player, 17) > 0.1
  expect loudest(edit player, 1) < 0.001
}

test "an edit that comes before a week's first sample is judged by that week" {
  var player = Player()
  player.start(Score.of(quintet([30, 46, 100])), bar: 4)
  player.obey(:swap(Frozen.of(Score.of(quintet([65, 46, 100])))))
  expect player.position == 4.0 * 16.0
}

// How many frames of silence there are, and the 10,000 samples that follow them.
fn first_sound(edit player: Player) -> (Int, List<F64>) {
  samples = left_channel(edit player, 5)
  first = samples.find_where(sample => sample.abs() > 0.00001) else panic("it's silent")
  (first, samples[first..first + 10_000])
}

fn are_alike(one: [F64], other: [F64]) -> Bool {
  List.filled_by(one.size, at => (one[at] - other[at]).abs()).all(gap => gap < 0.00001)
}

test "a late stab or drum is the same sound as one that's on time, sample for sample" {
  (swing, frames_late) = each((Swing.light, 735), (Swing.medium, 1470), (Swing.hard, 2205))
  score = one_note(each(Sound.tone(:stab, 60), Sound.drum(:snare)), step: 1)
  var straight = Player(), swung = Player()
  straight.start(score)
  swung.start(Score { ..score, swing })
  (on_time, late) = (first_sound(edit straight), first_sound(edit swung))
  expect (late.0 - on_time.0 - frames_late).abs() <= 1
  expect are_alike(on_time.1, late.1)
}

test "a loop that's heard alone swings each time round" {
  song = Song { ..shuffle(:hard), tempo: 60 }
  var player = Player()
  player.start(Score.solo(song, song.loops[0]), repeats: true)
  expect hat_times(left_frames(edit player, 5 * 44_100))
    == [0, 375, 500, 875, 4000, 4375, 4500, 4875]
}

test "whenever the swing is changed, each hat is played once, and the next bar has the new swing" {
  set_time_limit(120s)
  (before, after, next_bar) = each(
    (Swing.off, Swing.medium, [2000, 2167, 2250, 2417]),
    (Swing.hard, Swing.off, [2000, 2125, 2250, 2375]),
  )

  frames = each(1..20) * 1100
  var player = Player()
  player.start(Score.of(shuffle(before)))
  var samples = left_frames(edit player, frames)
  player.obey(:swap(Frozen.of(Score.of(shuffle(after)))))
  samples.append(left_frames(edit player, 110_250 - frames))
  times = hat_times(samples)
  expect times.size == 8 and times[0] == 0 and times[2] == 250 and times[4..] == next_bar
}

test "a late note is let go before its week ends, even if the swing changes while it waits" {
  stab = Loop { slot: 0, name: "", instrument: :stab, notes: line(".... .... .... ...0") }
  song = Song { ..quintet([50, 50]), tempo: 150, swing: :hard, loops: [stab] }
  var player = Player()
  player.start(Score.of(song), bar: 3)
  _ = left_frames(edit player, 15 * frames_per_step + 2100)
  expect player.voices.is_empty()
  player.obey(:swap(Frozen.of(Score.of(Song { ..song, swing: Swing.all[each(0..4)] }))))
  expect left_frames(edit player, frames_per_step - 2100).any(sample => sample.abs() > 0.05)

  // It's let go 25 ms before the week ends, as an unswung note is, and so is soon over.
  _ = left_frames(edit player, frames_per_step * 6 / 5)
  expect player.voices.is_empty()
}

test "stopping silences a late note that's still waiting" {
  var player = Player()
  player.start(Score { ..one_note(:drum(:kick), step: 1), swing: :hard })
  _ = left_frames(edit player, frames_per_step + 1000)
  stops = each(false, true)
  if stops { player.stop() }
  expect (loudest(edit player, 2) < 0.0001) == stops
}
