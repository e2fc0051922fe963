// What's playing, and how far it has got.
import ./rules/loops { Loop, Slot, steps_per_bar, steps_per_beat }
import ./rules/restarts { restart_for }
import ./rules/score { Score, seconds_per_step }
import ./rules/song { Song }
import ./selection
import ./speaker
import ./studio

// The playhead moves by the page's own clock, from the step that it was known to be on at `since`.
// `first_bar` is where this run of the score began, and `solo` is a loop that's playing alone.
// `song` is what the score was written from.
data Playback {
  song: Song,
  score: Frozen<Score>,
  solo: Slot?,
  first_bar: Int,
  step: F64,
  since: MonotonicTime,
}

var playback: Playback? = none

// These are in steps. The song keeps its place during a solo.
pub var position = 0.0
var solo_position = 0.0

pub live is_playing = @playback is not none
pub live solo: Slot? = @playback?.solo
pub live is_playing_song = @is_playing and @solo is none
pub live song_step = @position.to_int_clamped(0, studio.song.steps() - 1)
pub live bar = @song_step / steps_per_bar
pub live week = @bar / studio.song.phrase_bars

fn bar_at(step: F64) -> Int { step.to_int_clamped(0) / steps_per_bar }

pub fn play_from(week: Int) {
  start(Frozen.of(Score.of(studio.saved)), week * studio.saved.phrase_bars)
}

// A paused song picks up from the start of its week, so that no part enters halfway through one.
pub fn play_or_pause() {
  if @is_playing_song { pause() } else { play_from(@week) }
}

pub fn solo_or_stop(part: Loop) {
  if @solo == part.slot {
    pause()
  } else {
    start(Frozen.of(Score.solo(studio.saved, part)), 0, only: part.slot)
  }
}

pub fn pause() {
  @playback = none
  speaker.send(:stop)
}

pub fn rewind() {
  if @is_playing { pause() }
  @position = 0.0
}

// None of it was heard, so the playhead goes back to where it began.
pub fn give_up() {
  current = @playback else return
  move_to(F64(current.first_bar * steps_per_bar))
  @playback = none
}

fn start(take score: Frozen<Score>, first_bar: Int, only: Slot? = none) {
  speaker.send(:start(score, first_bar, only is not none))
  step = F64(first_bar * steps_per_bar)
  @playback = Playback {
    song: studio.saved,
    score,
    solo: only,
    first_bar,
    step,
    since: Clock.monotonic(),
  }

  move_to(step)
}

// The player says where it is, which is a little ahead of what's being heard.
pub fn keep_in_step(step: F64, seconds_ahead: F64) {
  if edit @playback is some(playback) {
    playback.step = step - seconds_ahead / seconds_per_step(playback.score.tempo)
    playback.since = Clock.monotonic()
  }

  // A hidden tab gets no frames.
  if not Window.is_visible() { advance() }
  if @playback?.step is some(heard) { end_if_over(heard) }
}

fn Playback.step_at(self, now: MonotonicTime) -> F64 {
  seconds = F64((now - @since).ms()) / 1000.0
  max(F64(@first_bar * steps_per_bar), @step + seconds / seconds_per_step(@score.tempo))
}

task move_playhead {
  run while @is_playing

  loop {
    _ = await Window.next_frame()
    advance()
  }
}

fn advance() {
  current = @playback else return
  move_to(current.step_at(Clock.monotonic()))

  // The clock runs on while the sound is held up, so it ends the song only if there's no player.
  if speaker.trouble == :unsupported { end_if_over(@position) }
}

// The player isn't stopped, so that the last notes can ring out.
fn end_if_over(step: F64) {
  current = @playback else return
  if @is_playing_song and step >= F64(current.score.steps()) {
    @position = 0.0
    @playback = none
  }
}

fn move_to(step: F64) {
  if @solo is none { @position = step } else { @solo_position = step }
}

// How many steps into a loop the sound is, if that loop is being heard.
pub fn position_in(part: Loop) -> F64? {
  if @solo == part.slot { return @solo_position.floor_mod(F64(part.steps())) }
  section = studio.track.sections[@week]
  if not @is_playing_song or not section.mix.has(part.slot) { return none }
  skipped = part.entry_bar(section.phrase.bars) * steps_per_bar
  (@position + F64(skipped)).floor_mod(F64(part.steps()))
}

// A solo's Stop button is in the loop's editor, so the solo ends when that closes.
task end_stray_solo {
  run while @solo is not none and selection.part?.slot != @solo

  pause()
}

task follow_edits {
  restart on studio.saved

  current = copy (@playback else return)

  // An edit that starts the song has had its score written already.
  if current.song == studio.saved { return }
  score = Frozen.of(saved_score(current.solo) else return pause())
  if score == current.score { return }
  step = current.step_at(Clock.monotonic())
  if restart_for(current.score.value, score.value, bar_at(step)) is some(first_bar) {
    is_cut_off = first_bar >= score.bars.size and not has_just_finished(current, score.value)
    return start(score, if is_cut_off { 0 } else { first_bar })
  }

  speaker.send(:swap(score))
  @playback = Playback { ..current, song: studio.saved, score, step, since: Clock.monotonic() }
}

// An edit that leaves the playhead beyond the song's end sends it back to the top. But one that was
// made as the new last bar ended may be handled a moment after it, and then the song just ends.
fn has_just_finished(current: Playback, next: Score) -> Bool {
  current.first_bar < next.bars.size and @position < F64(next.steps() + steps_per_beat)
}

fn saved_score(only: Slot?) -> Score? {
  slot = only else return Score.of(studio.saved)
  Score.solo(studio.saved, try studio.saved.find(slot))
}
