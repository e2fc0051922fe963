import ./energy
import ./marks { MarkKind }
import ./mixes { Place }
import ./samples { MarkSeed, SongSeed, quintet, stairs, with_marks }

fn lineups(song: Song) -> List<Text> {
  arrange(song).sections.map(section => {
    song.loops.filter(part => section.mix.has(part.slot)).map(part => part.name).join(" ")
  })
}

test "a climb brings the loops in one at a time, and ends with the crowned hook" {
  song = quintet([30, 46, 65, 100])
  expect lineups(song) == ["Pad", "Root Pad", "Kick Root Pad", "Kick Root Pad Chorus"]

  // These are 135, 205, 295 and 455 out of 455, rounded up.
  expect arrange(song).sections.map(section => section.level) == [30, 46, 65, 100]
}

test "the hook is held back from a week that nearly peaks, and may come back afterward" {
  expect lineups(quintet([99, 100, 99]))
    == ["Kick Root Pad Verse", "Kick Root Pad Chorus", "Kick Root Pad Chorus"]
}

test "a fill comes before a climb of 19, but not before one of 16, a fall or the end" {
  track = arrange(quintet([30, 46, 65, 100, 30]))
  expect List.filled_by(5, week => track.has_fill(week)) == [false, true, true, false, false]
}

test "a song whose only loop is crowned is silent until the peak" {
  var song = quintet([20, 90])
  for slot in 0..4 { song.remove(slot) }
  expect lineups(song) == ["", "Chorus"]
  song.remove(4)
  expect lineups(song) == ["", ""]
}

test "loops that are all rivals take turns" {
  var song = quintet([40, 60, 100])
  for one in 0..5 {
    for other in 0..one { song.set_rivals(one, other, true) }
  }

  expect lineups(song) == ["Root", "Kick", "Chorus"]
}

test "the search never has to be overruled" (seed: SongSeed, marks: List<MarkSeed>) {
  song = each(seed.song(), with_marks(seed.song(), marks))
  expect arrange(song).sections.map(section => section.mix)
    == search.propose(song, Meter(song, Ruling.all(song)), Ruling.all(song))
}

test "nothing earlier is as big as the peak, if anything smaller could play" (seed: SongSeed) {
  song = seed.song()
  (track, meter) = (arrange(song), Meter(song, Ruling.all(song)))
  top = track.sections[track.peak].level
  expect track.sections[track.peak..].all(section => section.level <= top)
  if mixes.all_allowed(song, :before_peak).any(mix => meter.level(mix) < top) {
    expect track.sections[..track.peak].all(section => section.level < top)
  }
}

test "a climb of 18 is the smallest that gets a fill" {
  var track = arrange(quintet([30, 46, 65]))
  track.sections[1].level = 48
  track.sections[2].level = 65
  expect track.has_fill(0) and not track.has_fill(1)
}

test "a week after the peak doesn't outdo it, though the hook's rivals add up to more" {
  var song = quintet([30, 100, 99, 99])
  for slot in 0..4 { song.set_rivals(slot, 4, true) }

  // The chorus has to play alone, so the peak has 160 points.
  meter = Meter(song, Ruling.all(song))
  expect arrange(song).sections.map(section => meter.energy(section.mix)).max() == 160
}

// This goes by the loops' own points, and not by the meter.
test "the chart draws every week to one scale, whoever the hook's rivals are" (
  seed: SongSeed,
  hook_index: u8,
  friends: List<Slot>,
) {
  var song = seed.song()
  if song.loops.is_empty() { return }
  hook = song.loops[hook_index % song.loops.size].slot
  song.crowned = hook
  for slot in 0..10 {
    song.set_rivals(slot, hook, slot != hook and not friends.has(slot))
  }

  weeks = arrange(song).sections.map(section => {
    playing = song.loops.filter(part => section.mix.has(part.slot))
    (section.level, playing.sum(part => energy.measure(part, song.home_key).energy))
  })

  for (level, points) in weeks {
    expect level <= 100

    // A level is rounded up, by less than one place.
    for (other_level, other_points) in weeks {
      expect (other_level - 1) * points <= level * other_points
    }
  }
}

test "a peak that has to be smaller than the week before it is drawn smaller" {
  var song = Song { ..quintet([30, 100]), rivals: [(2, 3)], crowned: 3 }
  for slot in [0, 1, 4] { song.remove(slot) }

  // The pad has 135 points, and the verse has 120.
  expect lineups(song) == ["Pad", "Verse"]
  expect arrange(song).sections.map(section => section.level) == [100, 89]
}

test "a ticked hook waits for the peak, wherever that is and though no hook is crowned" {
  var song = Song { ..quintet([99, 99, 100, 99]), crowned: none, ticked: [4] }
  expect lineups(song).map(names => names.contains("Chorus")) == [false, false, true, true]
  song.curve = stairs([99, 100, 99, 99])
  expect lineups(song).map(names => names.contains("Chorus")) == [false, true, true, true]
}

test "a song whose loops all have to wait is silent until the peak" {
  var song = Song { ..quintet([20, 100, 75]), ticked: [3] }
  for slot in 0..3 { song.remove(slot) }
  expect lineups(song) == ["", "Chorus", "Verse"]
}

test "from the peak on, a tick makes no difference to what may play" (seed: SongSeed) {
  (song, place) = (seed.song(), each(Place.peak, Place.after_peak))
  expect mixes.all_allowed(song, place) == mixes.all_allowed(Song { ..song, ticked: [] }, place)
}

fn marked(take song: Song, week: Size, slots: [Slot], kind: MarkKind) -> Song {
  for slot in slots { song.set_mark(slot, week, kind) }
  song
}

fn levels(song: Song) -> List<Int> { arrange(song).sections.map(section => section.level) }

test "the unmarked loops follow the line around a pin, or around one that's kept out" {
  song = quintet([30, 46, 65, 100])
  expect lineups(marked(song, 1, [0], :pinned))[1] == "Kick Pad"
  expect lineups(marked(song, 2, [2], :kept_out))[2] == "Kick Root Verse"
}

test "a week is silent if all that may play in it is kept out, and no other week is" {
  song = marked(quintet([30, 46, 65, 100]), 1, [0, 1, 2, 3], :kept_out)
  expect lineups(song) == ["Pad", "", "Kick Root Pad", "Kick Root Pad Chorus"]
  expect arrange(song).has_fill(1)
}

test "a peak that's thinned out or silenced leaves the other weeks following the line" {
  song = quintet([46, 65, 100, 65])
  expect levels(marked(song, 2, [0, 1, 2], :kept_out)) == [46, 65, 36, 65]
  silenced = marked(Song { ..song, crowned: none, ticked: [4] }, 2, [0, 1, 2, 3, 4], :kept_out)
  expect levels(silenced) == [46, 65, 0, 65] and arrange(silenced).peak == 2
}

test "keeping loops out sets No. 1, if the smallest that's left outweighs the peak" {
  // The verse has to play alone at the peak, with 120 points. The chorus has 160.
  var song = Song { ..quintet([30, 100, 30]), crowned: 3 }
  for slot in 0..3 { song.set_rivals(slot, 3, true) }
  expect levels(song) == [59, 100, 59]
  expect levels(marked(song, 2, [0, 1, 3], :kept_out)) == [52, 89, 100]
}

test "marks that silence every week before the peak don't change No. 1" {
  var song = Song { ..quintet([30, 100]), rivals: [(2, 3)], crowned: 3 }
  for slot in [0, 1, 4] { song.remove(slot) }
  expect levels(marked(song, 0, [2], :kept_out)) == [0, 89]
}

test "whatever is proposed, the mix that's played obeys the marks" (bits: u16) {
  song = marked(marked(quintet([30, 96, 30]), 1, [0, 4], :kept_out), 1, [2, 3], :pinned)
  mix = vetted(song, Mix { bits }, 1, Ruling.all(song)[1])
  expect mix.has(2) and mix.has(4) and not mix.has(0) and not mix.has(3)
}
