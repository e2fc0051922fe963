import codec
import sha256 { sha256 }
import ../rules/arrangement { arrange }
import ../rules/kits { Kit }
import ../rules/loops { Note }
import ../rules/marks { marks_in_force }
import ../rules/model { Heard }
import ../rules/notation { line }
import ../rules/samples { MarkSeed, SongSeed, late_hook, quintet, shuffle, with_marks }
import ../rules/swing { Swing }
import ./midi_reader { Track, read_tracks }

// These examples are from the MIDI standard.
expect [0, 0x7f, 0x80, 0x3fff, 0x4000].map(number => codec.hex(quantity(number)))
  == ["00", "7f", "8100", "ff7f", "818000"]

test "a song of one held note is written byte for byte" {
  drone = Loop {
    slot: 9,
    name: "B",
    instrument: :saw_bass,
    bars: 4,
    notes: [Note { row: 7, step: 0, length: 64 }],
  }

  file = encode(Song { ..quintet([50, 50]), title: "A", bars: 9, loops: [drone] })

  // Four bars are 1,536 ticks, which is written 8c00, and one bar is 8300.
  expected = [
    "4d546864 00000006 0001 0003 0060",
    "4d54726b 00000011 00ff030141 00ff510307a120 9b00ff2f00",
    "4d54726b 00000027 00ff030142 00ca26",
    "009a246e 8c008a2400 009a246e 8c008a2400 009a246e 83008a2400 00ff2f00",
    "4d54726b 0000000e 00ff030546696c6c73 9b00ff2f00",
  ]

  expect codec.hex(file) == expected.join("").replace(" ", "")
}

test "drums and fills are on the drum channel" {
  file = encode(quintet([30, 96]))
  expect file.contains([0x99, 36, 110]) and file.contains([0x99, 49, 110])
}

test "any song's tracks fill its file exactly" (seed: SongSeed) {
  file = encode(seed.song())
  var end = 14
  for _ in 0..seed.song().loops.size + 2 {
    expect file[end..].starts_with("MTrk")
    end += 8 + Int(file.be32(end + 4) else 0)
  }

  expect end == file.size
}

// A keyboard has one key for each pitch. It's struck whenever a note begins, and stays down until
// it's struck again or no note has that pitch.
fn on_a_keyboard(written: [Heard]) -> List<Heard> {
  var keys = Set<Heard>()
  for pitch in Set.of(written.map(note => note.pitch)) {
    same = written.filter(note => note.pitch == pitch)
    for note in same {
      var end = note.end
      while same.any(other => other.start < end < other.end) { end += 1 }
      next_start = same.filter(other => other.start > note.start).map(other => other.start).min()
      keys.add(Heard { ..note, end: min(end, next_start else end) })
    }
  }

  keys.keys().sorted()
}

// Times are in sixths of a sixteenth, which is 24 to the beat.
fn swung_tracks(song: Song) -> List<Track> { read_tracks(encode(song), per_beat: 24) }

fn expect_own_notes(song: Song, tracks: [Track]) {
  expect tracks.map(it => it.name) == [song.title] + song.loops.map(part => part.name) + ["Fills"]
  expect tracks[0].microseconds_per_beat == 60_000_000 / song.tempo and tracks[0].notes.is_empty()
  plan = arrange(song)
  for index, part in song.loops {
    own = tracks[index + 1]
    expect own.notes == on_a_keyboard(model.swung(song, model.notes_of(song, plan, part)))

    // Drums share the tenth channel, and any other loop has one to itself.
    expect own.channels.size == 1 and own.channels.has(9) == (part.instrument == :kit)
    expect own.channels.has(9) or tracks.count(other => other.channels == own.channels) == 1
  }
}

// This goes by the file and the song, and never asks for the arrangement.
fn expect_the_rules(song: Song, tracks: [Track]) {
  (week_length, end) = (song.phrase_bars * 96, song.bars * 96)
  for it in tracks {
    expect it.end == end
    expect it.notes.all(note => note.start / week_length == (note.end - 1) / week_length)
  }

  peak = song.curve.summit() * song.bars / 192 / song.phrase_bars
  openers = song.loops.filter(part => part.has_notes() and not song.is_held_back(part))
  for week in 0..end.ceil_div(week_length) {
    var heard = List<Int>()
    for index, part in song.loops {
      is_heard = tracks[index + 1].notes.any(note => note.start / week_length == week)
      if is_heard { heard.push(part.slot) }
      if song.ticked.has(part.slot) and week < peak { expect not is_heard }
      if song.crowned == part.slot and week <= peak {
        expect is_heard == (week == peak and part.has_notes())
      }
    }

    expect not song.rivals.any(
      ((one, other)) => one != other and heard.has(one) and heard.has(other)
    )
    marks = marks_in_force(song, week)
    for mark in marks { expect heard.has(mark.slot) == (mark.kind == :pinned) }
    if openers.any(part => song.mark_at(part.slot, week) != :kept_out) {
      expect not heard.is_empty()
    }
  }
}

test "each track of a drawn song has its own loop's notes, and keeps the rules" (seed: SongSeed) {
  song = seed.song()
  tracks = swung_tracks(song)
  expect_own_notes(song, tracks)
  expect_the_rules(song, tracks)
}

test "so does each track of a song with marks, which it obeys" (
  seed: SongSeed,
  marks: List<MarkSeed>,
) {
  set_time_limit(120s)
  song = with_marks(each(seed.song(), Kit.synth_pop.song()), marks)
  tracks = swung_tracks(song)
  expect_own_notes(song, tracks)
  expect_the_rules(song, tracks)
}

test "so does each track of a kit, up to the longest song" {
  set_time_limit(120s)
  kit = Song {
    ..each(Kit.synth_pop, Kit.bedroom_soul, Kit.house).song(),
    swing: each(Swing.off, Swing.hard),
  }

  song = each(kit, Song { ..kit, bars: 192, phrase_bars: 8 }, Song { ..kit, bars: 13 })
  tracks = swung_tracks(song)
  expect_own_notes(song, tracks)
  expect_the_rules(song, tracks)
}

test "a hook that begins with a rest is in the file, though the peak is a short week" {
  tracks = read_tracks(encode(late_hook()))
  expect tracks[5].notes.map(note => (note.start, note.pitch)) == [(132, 72), (140, 76)]
}

test "the fills' track has the roll and the crash, and each loop's has its sound" {
  tracks = read_tracks(encode(quintet([30, 96])))
  expect tracks[1..6].map(it => it.program) == [some(0), some(33), some(89), some(80), some(81)]
  expect tracks[6].channels == Set.of([9])
  expect tracks[6].notes.map(note => note.start) == [56, 57, 58, 59, 60, 61, 62, 63, 64]
  expect tracks[6].notes.map(note => note.pitch) == [38, 38, 38, 38, 50, 50, 45, 45, 49]
}

test "a short chord over a long one doesn't cut off the pitches that they share" {
  // C major lasts for the bar, and A minor is played on its second beat.
  notes = line("0--- ---- ---- ----") + line(".... 5---")
  song = Song { ..quintet([50, 50]), loops: [Loop { slot: 0, name: "", instrument: :pad, notes }] }
  first_bar = read_tracks(encode(song))[1].notes.filter(note => note.start < 16)
  expect first_bar.map(note => (note.pitch, note.start, note.end))
    == [(60, 0, 4), (64, 0, 4), (67, 0, 16), (60, 4, 16), (64, 4, 16), (69, 4, 8)]
}

// The last version without swing gave these digests. Don't work them out afresh.
test "each kit's file is byte for byte as it was before there was swing" {
  (kit, digest) = each(
    (Kit.synth_pop, "727adb31fdff2ad0"),
    (Kit.bedroom_soul, "949a010318dd9669"),
    (Kit.house, "05db3a114d8f3e0b"),
  )

  expect codec.hex(sha256(encode(kit.song()))[..8]) == digest
}

test "the hats of every bar are where the swing puts them" {
  (swing, places) = each(
    (Swing.off, [0, 6, 12, 18]),
    (Swing.light, [0, 7, 12, 19]),
    (Swing.medium, [0, 8, 12, 20]),
    (Swing.hard, [0, 9, 12, 21]),
  )

  expect swung_tracks(shuffle(swing))[1].notes.map(note => note.start)
    == List.filled_by(32, hat => hat / 4 * 96 + places[hat % 4])
}

test "a late note ends late too, and one that begins on time also ends on time" {
  (swing, first) = each((Swing.off, (18, 30)), (Swing.hard, (21, 33)))
  expect swung_tracks(shuffle(swing))[2].notes[..2].map(note => (note.start, note.end))
    == [first, (48, 66)]
}

test "a fill swings, and its last drum still ends with its bar" {
  fills = swung_tracks(Song { ..quintet([30, 96]), swing: :medium })[6].notes
  expect fills.map(note => note.start - 3 * 96) == [48, 56, 60, 68, 72, 80, 84, 92, 96]
  expect fills[7].end == 4 * 96
}

test "a late note gives up its key to the next of its pitch, but plays on under any other" {
  bass = Loop { slot: 0, name: "", instrument: :saw_bass, notes: line(".77. .79.") }
  notes = swung_tracks(Song { ..quintet([50, 50]), swing: :hard, loops: [bass] })[1].notes
  expect notes[..4].map(note => (note.start, note.end)) == [(9, 12), (12, 18), (33, 39), (36, 42)]
}
