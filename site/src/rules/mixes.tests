import ./samples { quintet }

test "the allowed mixes leave out silence, rivals together, and a hook that's out of place" {
  song = quintet([10, 90])

  // Before the peak, any of four loops may play. At the peak the chorus must, with any of three.
  expect all_allowed(song, :before_peak).size == 15
  expect all_allowed(song, :peak).size == 8
  expect all_allowed(song, :after_peak).size == 23
}

test "a crowned hook with no notes isn't asked for at the peak" {
  var song = quintet([10, 90])
  song.loops[4].notes.clear()
  expect all_allowed(song, :peak).size == 15
}

test "a loop that leaves and one that enters are two changes" {
  beat = Mix.silence().plus(0)
  expect beat.plus(3).changes_to(beat.plus(9)) == 2
}
