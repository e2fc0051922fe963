// What's playing, and how far it has got.
import ./rules/loops { Loop, Slot, steps_per_bar, steps_per_beat }
import ./rules/restarts { restart_for }
import ./rules/score { Score, seconds_per_step }
import ./rules/song { Song }
import ./selection
import ./speaker
import ./studio

// The playhead moves by the page's own clock, from the step that it was known to be on at `since`.
// `first_bar` is where this run of the score began, and `solo` is a loop that's playing alone.
// `song` is what the score was written from.
data Playback {
  song: Song,
  score: Frozen<Score>,
  solo: Slot?,
  first_bar: Int,
  step: F64,
  since: MonotonicTime,
}

var playback: Playback? = none

// These are in steps. The song keeps its place during a solo.
pub var position = 0.0
var solo_position = 0.0

pub live is_playing = @playback is not none
pub live solo: Slot? = @playback?.solo
pub live is_playing_song = @is_playing and @solo is none
pub live song_step = @position.to_int_clamped(0, studio.song.steps() - 1)
pub live bar = @song_step / steps_per_bar
pub live week = @bar / studio.song.phrase_bars

fn bar_at(step: F64) -> Int { step.to_int_clamped(0) / steps_per_bar }

pub fn play_from(week: Int) {
  start(Frozen.of(Score.of(studio.saved)), week * studio.saved.phrase_bars)
}

// A paused song picks up from the start of its week, so that no part enters halfway through one.
pub fn play_or_pause() {
  if @is_playing_song { pause() } else { play_from(@week) }
}

pub fn solo_or_stop(part: Loop) {
  if @solo == part.slot {
    pause()
  } else {
    start(Frozen.of(Score.solo(studio.saved, part)), 0, only: part.slot)
  }
}

pub fn pause() {
  @playback = none
  speaker.send(:stop)
}

pub fn rewind() {
  if @is_playing { pause() }
  @position = 0.0
}

// None of it was heard, so the playhead goes back to where it began.
pub fn give_up() {
  current = @playback else return
  move_to(F64(current.first_bar * steps_per_bar))
  @playback = none
}

fn start(take score: Frozen<Score>, first_bar: Int, only: Slot? = none) {
  speaker.send(:start(score, first_bar, only is not none))
  step = F64(first_bar * steps_per_bar)
  @playback = Playback {
    song: studio.saved,
    score,
    solo: only,
    first_bar,
    step,
    since: Clock.monotonic(),
  }

  move_to(step)
}

// The player says where it is, which is a little ahead of what's being heard.
pub fn keep_in_step(step: F64, seconds_ahead: F64) {
  if edit @playback is some(playback) {
    playback.step = step - seconds_ahead / seconds_per_step(playback.score.tempo)
    playback.since = Clock.monotonic()
  }

  // A hidden tab gets no frames.
  if not Window.is_visible() { advance() }
  end_if_over(:player)
}

fn Playback.step_at(self, now: MonotonicTime) -> F64 {
  seconds = F64((now - @since).ms()) / 1000.0
  max(F64(@first_bar * steps_per_bar), @step + seconds / seconds_per_step(@score.tempo))
}

task move_playhead {
  run while @is_playing

  loop {
    _ = await Window.next_frame()
    advance()
  }
}

fn advance() {
  current = @playback else return
  move_to(current.step_at(Clock.monotonic()))
  end_if_over(:clock)
}

fn move_to(step: F64) {
  if @solo is none { @position = step } else { @solo_position = step }
}

// How many steps into a loop the sound is, if that loop is being heard.
pub fn position_in(part: Loop) -> F64? {
  if @solo == part.slot { return @solo_position.floor_mod(F64(part.steps())) }
  section = studio.track.sections[@week]
  if not @is_playing_song or not section.mix.has(part.slot) { return none }
  skipped = part.entry_bar(section.phrase.bars) * steps_per_bar
  (@position + F64(skipped)).floor_mod(F64(part.steps()))
}

// A solo's Stop button is in the loop's editor, so the solo ends when that closes.
task end_stray_solo {
  run while @solo is not none and selection.part?.slot != @solo

  pause()
}

task follow_edits {
  restart on studio.saved

  current = copy (@playback else return)

  // An edit that starts the song has had its score written already.
  if current.song == studio.saved { return }
  score = Frozen.of(saved_score(current.solo) else return pause())
  if score == current.score { return }
  step = current.step_at(Clock.monotonic())
  if restart_for(current.score.value, score.value, bar_at(step)) is some(first_bar) {
    if first_bar >= score.bars.size { return end_or_replay(current, score, first_bar) }
    return start(score, first_bar)
  }

  speaker.send(:swap(score))
  @playback = Playback { ..current, song: studio.saved, score, step, since: Clock.monotonic() }
}

fn saved_score(only: Slot?) -> Score? {
  slot = only else return Score.of(studio.saved)
  Score.solo(studio.saved, try studio.saved.find(slot))
}

// The rest of this file is how a song ends. A solo never does, since it goes round.

// Who has just said how far the song has got.
type Timekeeper = player | clock

// A song ends here and nowhere else, once what's heard is past its last bar.
fn end_if_over(timekeeper: Timekeeper) {
  current = @playback else return
  heard = match timekeeper {
    :player => current.step

    // The clock runs on while the sound is held up, so it counts only if there can be no player.
    :clock => if speaker.trouble == :unsupported { @position } else { return }
  }

  // The player isn't stopped, so that the last notes can ring out.
  if @is_playing_song and heard >= F64(current.score.steps()) {
    @position = 0.0
    @playback = none
  }
}

// An edit has shortened the song, so that the playhead's week, which began at `lost_bar`, is gone.
// The song goes back to the top, unless its new last bar was heard less than a beat ago. An edit
// that was made in time may be handled that late, and then the song just ends.
fn end_or_replay(current: Playback, take shortened: Frozen<Score>, lost_bar: Int) {
  has_just_finished =
    current.first_bar < shortened.bars.size and @position < F64(shortened.steps() + steps_per_beat)
  if not has_just_finished { return start(shortened, 0) }

  // This silences the lost week, and puts both the player and the clock past the last bar. So
  // `end_if_over` stops the song, as it does any other, as soon as that silence is heard.
  start(shortened, lost_bar)
}
