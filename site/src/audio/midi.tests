import codec
import ../rules/loops { Note }
import ../rules/samples { SongSeed, quintet }

// These examples are from the MIDI standard.
expect [0, 0x7f, 0x80, 0x3fff, 0x4000].map(number => codec.hex(quantity(number)))
  == ["00", "7f", "8100", "ff7f", "818000"]

test "a song of one held note is written byte for byte" {
  drone = Loop {
    slot: 9,
    name: "B",
    instrument: :saw_bass,
    bars: 4,
    notes: [Note { row: 7, step: 0, length: 64 }],
  }

  file = encode(Song { ..quintet([50, 50]), title: "A", bars: 9, loops: [drone] })

  // Four bars are 1,536 ticks, which is written 8c00, and one bar is 8300.
  expected = [
    "4d546864 00000006 0001 0003 0060",
    "4d54726b 00000011 00ff030141 00ff510307a120 9b00ff2f00",
    "4d54726b 00000027 00ff030142 00ca26",
    "009a246e 8c008a2400 009a246e 8c008a2400 009a246e 83008a2400 00ff2f00",
    "4d54726b 0000000e 00ff030546696c6c73 9b00ff2f00",
  ]

  expect codec.hex(file) == expected.join("").replace(" ", "")
}

test "drums and fills are on the drum channel" {
  file = encode(quintet([30, 96]))
  expect file.contains([0x99, 36, 110]) and file.contains([0x99, 49, 110])
}

test "any song's tracks fill its file exactly" (seed: SongSeed) {
  file = encode(seed.song())
  var end = 14
  for _ in 0..seed.song().loops.size + 2 {
    expect file[end..].starts_with("MTrk")
    end += 8 + Int(file.be32(end + 4) else 0)
  }

  expect end == file.size
}
