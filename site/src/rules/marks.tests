// Compares the arrangement of a marked song with a slow model of README.md's rules for marks, which
// tries every set of loops in every week.
import ./arrangement { arrange }
import ./careers { Career }
import ./energy { measure }
import ./kits { Kit }
import ./ruling { Ruling }
import ./samples { MarkSeed, SongSeed, with_marks }
import ./song { PhraseBars, Song }

fn peak_week(song: Song) -> Int { song.curve.summit() * song.bars / 192 / song.phrase_bars }

fn may_play(song: Song, slot: Slot, week: Int) -> Bool {
  part = song.find(slot) else return false
  part.has_notes() and (week >= peak_week(song) or not song.is_held_back(part))
}

// A week's marks that aren't set aside, from newest to oldest.
pub fn marks_in_force(song: Song, week: Int) -> List<Mark> {
  var marks = song.marks.filter(mark => mark.block * 4 == week * song.phrase_bars).reversed()
  marks.retain(mark => mark.kind == :kept_out or may_play(song, mark.slot, week))
  if week == peak_week(song) and song.crowned is some(hook) and may_play(song, hook, week) {
    marks.retain(mark => match mark.kind {
      :kept_out => mark.slot != hook
      :pinned => mark.slot == hook or not song.are_rivals(mark.slot, hook)
    })
  }

  var in_force = List<Mark>()
  for mark in marks {
    is_outranked = in_force.any(it => it.kind == :pinned and song.are_rivals(it.slot, mark.slot))
    if mark.kind == :kept_out or not is_outranked { in_force.push(mark) }
  }

  in_force
}

// Each set of loops that keeps the old rules and the marks in a week, apart from silence.
fn lineups(song: Song, week: Int) -> List<List<Slot>> {
  var sets: List<List<Slot>> = [[]]
  for part in song.loops.filter(part => may_play(song, part.slot, week)) {
    friendly = sets.filter(slots => not slots.any(slot => song.are_rivals(slot, part.slot)))
    sets.append(friendly.map(slots => slots + [part.slot]))
  }

  for mark in marks_in_force(song, week) {
    sets.retain(slots => slots.has(mark.slot) == (mark.kind == :pinned))
  }

  if week == peak_week(song) and song.crowned is some(hook) and may_play(song, hook, week) {
    sets.retain(slots => slots.has(hook))
  }

  sets.filter(slots => not slots.is_empty())
}

fn expect_the_model(song: Song) {
  energies = Map.of(song.loops, part => (part.slot, measure(part, song.home_key).energy))
  track = arrange(song)
  expect track.peak == peak_week(song)

  // No. 1 as it would be without marks, and then with the least that each week can have.
  bare = Song { ..song, marks: [] }
  var top = lineups(bare, track.peak).map(slots => points(energies, slots)).max() else 1
  top = max(top, lineups(bare, 0).map(slots => points(energies, slots)).min() else 0)
  choices = List.filled_by(track.sections.size, week => lineups(song, week))
  for sets in choices {
    top = max(top, sets.map(slots => points(energies, slots)).min() else 0)
  }

  var in_force = List<Mark>()
  rulings = Ruling.all(song)
  for week, section in track.sections {
    playing = song.loops.map(part => part.slot).filter(slot => section.mix.has(slot))
    expect if playing.is_empty() { choices[week].is_empty() } else { choices[week].has(playing) }
    expect section.level == (points(energies, playing) * 100).ceil_div(top) and section.level <= 100

    obeyed = marks_in_force(song, week)
    expect rulings[week].set_aside.map(it => it.mark).reversed()
      == song.marks.filter(it => it.block * 4 == week * song.phrase_bars and not obeyed.has(it))
    in_force.extend(obeyed)
  }

  // The marks that are set aside, or that no week begins with, have no effect.
  expect arrange(Song { ..song, marks: in_force }) == track
}

fn points(energies: Map<Slot, Int>, slots: [Slot]) -> Int {
  slots.sum(slot => energies.get(slot) else panic("no loop has that slot"))
}

test "a drawn song with marks is arranged as the model allows" (
  seed: SongSeed,
  marks: List<MarkSeed>,
) {
  set_time_limit(120s)
  expect_the_model(with_marks(seed.song(), marks))
}

test "so is a kit, with more rivals" (
  career: Career,
  phrase_bars: PhraseBars,
  rivals: List<(Slot, Slot)>,
  marks: List<MarkSeed>,
) {
  set_time_limit(120s)
  kit = Kit.synth_pop.song()
  song = Song { ..kit, curve: career.curve(), phrase_bars, rivals: kit.rivals + rivals }
  expect_the_model(with_marks(song, marks))
}

test "a week that's kept stays as it is, with nothing set aside" (
  seed: SongSeed,
  marks: List<MarkSeed>,
  chosen: u8,
) {
  var song = with_marks(each(seed.song(), Kit.synth_pop.song()), marks)
  before = arrange(song).sections
  week = Int(chosen) % before.size
  song.keep_week(week, before[week].mix)
  expect arrange(song).sections[week] == before[week]
  expect Ruling.all(song)[week].set_aside.is_empty()
}
