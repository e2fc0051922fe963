import ./kits { Kit }

test "a song comes back from its link unchanged" {
  song = Kit.all[each(0..4)].song()
  expect unpack(pack(song)) == song
  expect pack(song).size < 4000
}

test "a link that's cut short is refused" {
  packed = pack(Kit.synth_pop.song())
  for size in 0..packed.size { expect unpack(packed.first_bytes(size)) is none }
}

test "a link can't stack notes, or name a loop that isn't there" {
  var song = Kit.synth_pop.song()
  expect unpack(pack(Song { ..song, reserved: 0 })) is none
  expect unpack(pack(Song { ..song, rivals: [(0, 9)] })) is none
  song.loops[0].notes.push(song.loops[0].notes[0])
  expect unpack(pack(song)) is none
}

test "a link can't repeat a rivalry until the page freezes" {
  song = Kit.synth_pop.song()
  expect unpack(pack(Song { ..song, rivals: List.filled(1000, song.rivals[0]) })) is none
}

test "a link holds ten loops that are all rivals" {
  var song = Kit.synth_pop.song()
  for slot in 8..10 { song.add_variation(copy song.loops[0], slot) }
  for one in 0..10 {
    for other in 0..10 {
      if one != other { song.set_rivals(one, other, true) }
    }
  }

  expect song.rivals.size == 45 and unpack(pack(song)) == song
}
