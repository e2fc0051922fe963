// What's playing, and how far it has got.
import ./rules/loops { steps_per_bar }
import ./rules/score { Score, seconds_per_step }
import ./speaker
import ./studio

// The playhead moves by the page's own clock, from the step that it was known to be on at `since`.
// `first_bar` is where this run of the score began.
data Playback { score: Score, first_bar: Int, step: F64, since: MonotonicTime }

var playback: Playback? = none

// In steps.
pub var position = 0.0

pub live is_playing = @playback is not none
pub live song_step = @position.to_int_clamped(0, studio.song.steps() - 1)
pub live bar = @song_step / steps_per_bar
pub live week = @bar / studio.song.phrase_bars

fn bar_at(step: F64) -> Int { step.to_int_clamped(0) / steps_per_bar }

pub fn play_from(phrase: Int) {
  start(Score.of(studio.saved), phrase * studio.saved.phrase_bars)
}

// A paused song picks up from the start of its week, so that no part enters halfway through one.
pub fn play_or_pause() {
  if @is_playing { pause() } else { play_from(@week) }
}

pub fn pause() {
  @playback = none
  speaker.send(:stop)
}

fn start(take score: Score, first_bar: Int) {
  speaker.send(:start(score, first_bar, false))
  @position = F64(first_bar * steps_per_bar)
  @playback = Playback { score, first_bar, step: @position, since: Clock.monotonic() }
}

// The player says where it is, which is a little ahead of what's being heard.
pub fn keep_in_step(step: F64, seconds_ahead: F64) {
  if edit @playback is some(playback) {
    playback.step = step - seconds_ahead / seconds_per_step(playback.score.tempo)
    playback.since = Clock.monotonic()
  }
}

fn Playback.step_at(self, now: MonotonicTime) -> F64 {
  seconds = F64((now - @since).ms()) / 1000.0
  max(F64(@first_bar * steps_per_bar), @step + seconds / seconds_per_step(@score.tempo))
}

task move_playhead {
  run while @is_playing

  loop {
    _ = await Window.next_frame()
    current = @playback else return
    @position = current.step_at(Clock.monotonic())

    // The player isn't stopped, so that the last notes can ring out.
    if @position >= F64(current.score.steps()) {
      @position = 0.0
      @playback = none
    }
  }
}

task follow_edits {
  restart on studio.saved

  current = copy (@playback else return)
  score = Score.of(studio.saved)
  if score == current.score { return }
  step = current.step_at(Clock.monotonic())
  if current.score.restart_for(score, bar_at(step)) is some(first_bar) {
    return start(score, first_bar)
  }

  speaker.send(:swap(score))
  @playback = Playback { ..current, score, step, since: Clock.monotonic() }
}
