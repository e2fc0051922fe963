// Plays a score, sample by sample. The speakers and a saved WAV both get their sound from here.
import ../rules/loops { steps_per_bar }
import ../rules/restarts { is_same_week, restart_for, week_start }
import ../rules/score { Score, seconds_per_step }
import ../rules/strikes { Strike }
import ../rules/swing { ticks_per_step }
import ../rules/timing
import ./patches
import ./reverb { Reverb }
import ./voice { Voice, seconds_per_frame }

// `position` is in steps. It goes on counting past the end of the score, or round and round it.
// `next_tick` is when `next_step` is due. A new swing leaves it alone, since a step that had been
// waiting could then be overdue, and its notes would run past the end of their week.
pub type Player {
  pub readonly position: F64 = 0.0,
  score: Score = Score { tempo: 120, bars: [] },
  repeats: Bool = false,
  next_step: Int = 0,
  next_tick: Int = 0,
  voices: List<Voice> = [],
  reverb: Reverb = Reverb(),
}

pub fn Player.new() -> Player { Player {} }

// The page keeps the score that it sends. It's shared, since a large one takes half a second to
// copy.
pub type Order =
  | start(score: Frozen<Score>, bar: Int, repeats: Bool)
  | swap(Frozen<Score>)
  | strike(Strike)
  | stop

pub fn Player.obey(edit self, order: Order) {
  match order {
    :start(score, bar, repeats) => @start(score.value, bar: bar, repeats: repeats)
    :swap(score) => @swap(score.value)
    :strike(strike) => @strike(strike, strike.length * ticks_per_step)
    :stop => @stop()
  }
}

// Stops whatever is sounding, and plays a score from one of its bars.
pub fn Player.start(edit self, take score: Score, bar: Int = 0, repeats: Bool = false) {
  for edit voice in @voices { voice.choke() }
  @score = score
  @repeats = repeats
  @next_step = bar * steps_per_bar
  @next_tick = @score.swing.start_of(@next_step)
  @position = F64(@next_step)
}

// Carries on in an edited score. The page has already asked whether that needs a restart, but the
// player is ahead of it, and may have reached the next week.
fn Player.swap(edit self, take score: Score) {
  // The edit is taken up from this week's first step, unless it leaves its players alone. So the
  // player never goes to another week behind the page's back, even if the song now ends sooner.
  spec reached = (old @position).to_int_clamped(0) / steps_per_bar
  claim @score == old score
  claim if is_same_week(old @score, @score, reached) {
    @next_step == old @next_step
  } else {
    @next_step == week_start(@score, reached) * steps_per_bar
  }

  sounding_bar = @position.to_int_clamped(0) / steps_per_bar
  if restart_for(@score, score, sounding_bar) is some(bar) { return @start(score, bar: bar) }

  // At a faster tempo, a held note would otherwise run on into a week that belongs to its rival.
  factor = F64(@score.tempo) / F64(score.tempo)
  for edit voice in @voices { voice.stretch(factor) }
  @score = score
}

fn Player.stop(edit self) { @start(Score { tempo: @score.tempo, bars: [] }) }

fn Player.strike(edit self, strike: Strike, ticks_held: Int) {
  @voices.append(patches.voices_for(strike, ticks_held, seconds_per_step(@score.tempo)))
}

// Fills a block with the next frames, each of which is a left sample and then a right one.
pub fn Player.fill(edit self, edit block: [F32]) {
  steps_per_frame = seconds_per_frame / seconds_per_step(@score.tempo)
  for frame in 0..block.size / 2 {
    if @position >= F64(@next_tick) / F64(ticks_per_step) { @play_step() }
    @position += steps_per_frame
    (left, right) = @next_frame()
    block[2 * frame] = F32(left)
    block[2 * frame + 1] = F32(right)
  }

  @voices.retain(voice => not voice.is_over())
}

fn Player.play_step(edit self) {
  step = if @repeats { @next_step % @score.steps() } else { @next_step }
  start = @next_tick
  @next_step += 1
  @next_tick = @score.swing.start_of(@next_step)
  strikes = @score.bars.get(step / steps_per_bar)?.strikes() else return
  for strike in strikes {
    if strike.step == step % steps_per_bar {
      @strike(strike, timing.ticks_held(@score, strike, start))
    }
  }
}

fn Player.next_frame(edit self) -> (F64, F64) {
  var left = 0.0, right = 0.0, sent = 0.0
  for edit voice in @voices {
    sample = voice.next()
    left += sample * (1.0 - voice.patch.pan)
    right += sample * (1.0 + voice.patch.pan)
    sent += sample * voice.patch.room
  }

  (room_left, room_right) = @reverb.next(sent)
  (limited(left + room_left), limited(right + room_right))
}

// Squeezes any sample into the range from -1 to 1, and leaves a quiet one almost as it was.
fn limited(sample: F64) -> F64 { sample / (1.0 + sample * sample).sqrt() }
