// Writes a song as a standard MIDI file, with a track for each loop and one for the fills.
import ../rules/instruments { Instrument }
import ../rules/loops { Loop, steps_per_bar, steps_per_beat }
import ../rules/score { Score }
import ../rules/song { Song }
import ../rules/strikes { Bar, Strike }
import ../rules/swing { ticks_per_step }
import ../rules/timing { ticks_held }

const drum_channel = 9

const note_off = 0x80
const note_on = 0x90
const program_change = 0xc0

const track_name = 0x03
const end_of_track = 0x2f
const set_tempo = 0x51

// The nearest sound in General MIDI.
table program(instrument: Instrument) -> u8 {
  :kit        => 0
  :round_bass => 33
  :saw_bass   => 38
  :pad        => 89
  :piano      => 4
  :stab       => 62
  :pluck      => 80
  :bell       => 11
  :lead       => 81
}

data Message { tick: Int, bytes: List<u8> }

// A key that's held down from one tick until another.
data Press { pitch: u8, velocity: u8, start: Int, end: Int }

pub fn encode(song: Song) -> List<u8> {
  score = Score.of(song)
  var file = List<u8>()
  file.extend("MThd")
  file.put_be32(6)
  file.put_be16(1)  // The tracks play together.
  file.put_be16(u16(song.loops.size + 2))
  file.put_be16(ticks_per_step * steps_per_beat)
  file.append(track(song.title, [tempo_message(song)], score.steps()))
  for part in song.loops {
    file.append(track(part.name, loop_messages(score, part), score.steps()))
  }

  file.append(track("Fills", notes(score, drum_channel, bar => bar.added), score.steps()))
  file
}

fn tempo_message(song: Song) -> Message {
  var microseconds_per_beat = List<u8>()
  microseconds_per_beat.put_be32(u32(60_000_000 / song.tempo))
  meta(0, set_tempo, microseconds_per_beat[1..])
}

fn loop_messages(score: Score, part: Loop) -> List<Message> {
  own_channel = if part.slot < drum_channel { part.slot } else { part.slot + 1 }
  channel = u8(if part.role() == :drums { drum_channel } else { own_channel })
  var messages: List<Message> = [
    Message { tick: 0, bytes: [program_change + channel, program(part.instrument)] },
  ]
  messages.append(
    notes(score, channel, bar => bar.played.filter(it => it.slot == part.slot).map(it => it.strike))
  )
  messages
}

fn notes(score: Score, channel: u8, strikes_in: fn(Bar) -> List<Strike>) -> List<Message> {
  var presses = List<Press>()
  for number, bar in score.bars {
    for strike in strikes_in(bar) {
      pitch = match strike.sound {
        :tone(_, height) => u8(height)
        :drum(drum) => u8(drum.pitch)
        :riser => continue
      }

      start = score.swing.start_of(number * steps_per_bar + strike.step)
      presses.push(Press {
        pitch,
        velocity: u8(strike.velocity),
        start,
        end: start + ticks_held(score, strike, start),
      })
    }
  }

  var messages = List<Message>()
  for it in one_at_a_time(presses) {
    messages.push(Message { tick: it.start, bytes: [note_on + channel, it.pitch, it.velocity] })
    messages.push(Message { tick: it.end, bytes: [note_off + channel, it.pitch, 0] })
  }

  // Within a tick, old notes have to end before new ones begin.
  messages.sorted_by(message => (message.tick, message.bytes[0]))
}

// Chords that overlap may share a pitch, and in MIDI the first one to let go would end both. So the
// later note takes over the key, and holds it for as long as either needs it. The same goes for a
// late note that runs into the next one on its row.
fn one_at_a_time(presses: [Press]) -> List<Press> {
  var apart = List<Press>()
  for press in presses.sorted_by(it => (it.pitch, it.start)) {
    var end = press.end
    if apart.last() is some(held) and held.pitch == press.pitch and press.start < held.end {
      end = max(end, held.end)
      if held.start == press.start { apart.pop() } else { apart[apart.size - 1].end = press.start }
    }

    apart.push(Press { ..press, end })
  }

  apart
}

fn track(name: Str, messages: List<Message>, steps: Int) -> List<u8> {
  var body = List<u8>(), now = 0
  end = meta(steps * ticks_per_step, end_of_track, [])
  for message in [meta(0, track_name, name)] + messages + [end] {
    body.append(quantity(message.tick - now))
    body.extend(message.bytes)
    now = message.tick
  }

  var chunk = List<u8>()
  chunk.extend("MTrk")
  chunk.put_be32(u32(body.size))
  chunk + body
}

fn meta(tick: Int, kind: u8, content: [u8]) -> Message {
  Message { tick, bytes: concat([[0xff, kind], quantity(content.size), content]) }
}

// A number in groups of seven bits, where the top bit of a byte says that another follows.
fn quantity(number: Int) -> List<u8> {
  var bytes: List<u8> = [u8(number % 128)], rest = number / 128
  while rest > 0 {
    bytes.insert(0, u8(128 + rest % 128))
    rest /= 128
  }

  bytes
}
