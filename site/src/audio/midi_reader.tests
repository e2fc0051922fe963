// Reads a MIDI file back, by the standard alone. It fails a test on anything that a music program
// could take in more than one way, such as a key that's pressed while it's down.
import ../rules/model { Heard }

pub data Track {
  name: Text = "",
  channels: Set<Int> = Set(),
  program: Int? = none,
  microseconds_per_beat: Int? = none,
  notes: List<Heard> = [],
  end: Int? = none,
}

type Cursor { bytes: [u8], at: Size = 0 }

fn Cursor.byte(edit self) -> Int {
  @at += 1
  Int(@bytes[@at - 1])
}

fn Cursor.number(edit self, size: Int) -> Int {
  var number = 0
  for _ in 0..size { number = number * 256 + @byte() }
  number
}

fn Cursor.quantity(edit self) -> Int {
  var number = 0
  loop {
    byte = @byte()
    number = number * 128 + byte % 128
    if byte < 128 { return number }
  }
}

fn Cursor.text(edit self, size: Size) -> Text {
  @at += size
  @bytes[@at - size..@at].utf8() else panic("it isn't text")
}

// Times are counted in this many parts of a beat, and each has to be a whole number of them.
pub fn read_tracks(file: [u8], per_beat: Int = 4) -> List<Track> {
  var cursor = Cursor { bytes: file }
  expect cursor.text(4) == "MThd" and cursor.number(4) == 6 and cursor.number(2) == 1
  count = cursor.number(2)
  ticks_per_beat = cursor.number(2)
  var tracks = List<Track>()
  for _ in 0..count { tracks.push(cursor.track(ticks_per_beat, per_beat)) }
  expect cursor.at == file.size
  tracks
}

fn Cursor.track(edit self, ticks_per_beat: Int, per_beat: Int) -> Track {
  expect @text(4) == "MTrk"
  size = @number(4)
  end = @at + size
  var track = Track {}, held = Map<Int, Heard>(), now = 0
  while track.end is none {
    ticks = @quantity()
    expect ticks * per_beat % ticks_per_beat == 0
    now += ticks * per_beat / ticks_per_beat
    status = @byte()
    if status != 0xff { track.channels.add(status % 16) }
    match status / 16 {
      0x8 => {
        note = held.swap_remove(@byte()) else panic("a key that's up is let go")
        expect @byte() < 128 and note.start < now
        track.notes.push(Heard { ..note, end: now })
      }
      0x9 => {
        pitch = @byte()
        velocity = @byte()
        expect pitch < 128 and 0 < velocity < 128
        expect not held.has(pitch)
        held[pitch] = Heard { start: now, pitch, end: now, velocity }
      }
      0xc => track.program = @byte()
      0xf => @meta(edit track, now)
      else => panic("unknown status {status}")
    }
  }

  expect @at == end and held.is_empty()
  track.notes.sort()
  track
}

fn Cursor.meta(edit self, edit track: Track, now: Int) {
  kind = @byte()
  size = @quantity()
  match kind {
    0x03 => track.name = @text(size)
    0x2f => track.end = now
    0x51 => track.microseconds_per_beat = @number(size)
    else => panic("unknown meta event {kind}")
  }
}
