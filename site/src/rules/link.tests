import json
import sha256 { sha256 }
import ./kits { Kit }
import ./loops { Slot }
import ./marks { Mark }
import ./swing { Swing }

test "a song comes back from its link unchanged" {
  song = Kit.all[each(0..4)].song()
  expect unpack(pack(song)) == song
  expect pack(song).size < 4000
}

test "a link that's cut short is refused" {
  packed = pack(Kit.synth_pop.song())
  for size in 0..packed.size { expect unpack(packed.first_bytes(size)) is none }
}

test "a link can't stack notes, or name a loop that isn't there" {
  var song = Kit.synth_pop.song()
  expect unpack(pack(Song { ..song, crowned: 0 })) is none
  expect unpack(pack(Song { ..song, rivals: [(0, 9)] })) is none
  song.loops[0].notes.push(song.loops[0].notes[0])
  expect unpack(pack(song)) is none
}

test "a link can't repeat a rivalry until the page freezes" {
  song = Kit.synth_pop.song()
  expect unpack(pack(Song { ..song, rivals: List.filled(1000, song.rivals[0]) })) is none
}

test "a link holds ten loops that are all rivals" {
  var song = Kit.synth_pop.song()
  for slot in 8..10 { song.add_variation(copy song.loops[0], slot) }
  for one in 0..10 {
    for other in 0..10 {
      if one != other { song.set_rivals(one, other, true) }
    }
  }

  expect song.rivals.size == 45 and unpack(pack(song)) == song
}

test "a link holds a tick on each of ten hooks" {
  var song = Song { ..Kit.synth_pop.song(), rivals: [], crowned: none }
  song.loops = List.filled_by(10, slot => Loop { slot, name: "", instrument: :lead })
  for slot in 0..10 { song.set_ticked(slot, true) }
  expect song.ticked.size == 10 and unpack(pack(song)) == song
}

test "a link can't tick the drums, the crowned hook, a missing loop, or one hook without end" {
  ticked = each<List<Slot>>([0], [7], [9], List.filled(1000, 6))
  expect unpack(pack(Song { ..Kit.synth_pop.song(), ticked })) is none
}

test "a link holds a mark in every cell of the longest song, in the order that they were given" {
  var song = Song { ..Kit.synth_pop.song(), bars: 192 }
  for slot in 8..10 { song.add_variation(copy song.loops[0], slot) }
  for cell in 0..480 {
    shuffled = cell * 7 % 480
    song.set_mark(shuffled % 10, shuffled / 10, if cell % 3 == 0 { :kept_out } else { :pinned })
  }

  expect song.marks.size == 480 and unpack(pack(song)) == song
  expect pack(song).size < 8000
}

test "a link can't mark a missing loop, or mark one cell twice" {
  song = Kit.synth_pop.song()
  expect unpack(pack(Song { ..song, marks: [Mark { slot: 9, block: 0, kind: :pinned }] })) is none

  // No song can have two marks in a cell, so the second is moved there in the link's bytes.
  with_second_in = [41, 42].map(block => {
    marks: List<Mark> = [
      Mark { slot: 0, block: 40, kind: :pinned },
      Mark { slot: 0, block, kind: :kept_out },
    ]
    bytes.encode(Song { ..song, marks })
  })

  var forged = copy with_second_in[0]
  for index, byte in with_second_in[1] {
    if forged[index] != byte { forged[index] -= 1 }
  }

  expect unpack(codec.base64_url(with_second_in[0])) is not none
  expect unpack(codec.base64_url(forged)) is none
}

test "a link holds the swing" {
  song = Song { ..Kit.house.song(), swing: Swing.all[each(0..4)] }
  expect unpack(pack(song)) == song
}

// The last version that called the crown `reserved` in its code gave these digests. Don't work them
// out afresh.
test "a song's link and its saved text are byte for byte as they were" {
  mark = Mark { slot: 4, block: 1, kind: :kept_out }
  song = Song { ..Kit.synth_pop.song(), ticked: [6], marks: [mark], swing: :light }
  expect [pack(song), json.encode(song)].map(text => codec.hex(sha256(text)[..8]))
    == ["92aec67b1d46028f", "5959de51f2fc8af0"]
}
