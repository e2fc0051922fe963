// One oscillator with its filter and envelope. Every sound on the page is a few of these.
import math { pi }

pub const sample_rate = 44_100
pub const seconds_per_frame = 1.0 / F64(sample_rate)

// `fm` is a sine that's bent by another, at a whole multiple of its frequency.
pub type Wave = saw | square | fm(ratio: F64) | noise

// Times are in seconds.
// - `color`: the filter's frequency, or the depth of an `fm`. It moves from the first number
//   toward the second, over about `sweep`.
// - `bend`: how far above its pitch the note starts, which gives a drum its thump.
// - `pan`: from -1 at the left to 1 at the right.
// - `room`: how much of it is sent to the reverb.
pub data Patch {
  wave: Wave,
  gain: F64,
  hertz: F64 = 0.0,
  color: (F64, F64) = (0.0, 0.0),
  sweep: F64 = 0.1,
  bend: F64 = 0.0,
  attack: F64 = 0.002,
  decay: F64 = 0.2,
  sustain: F64 = 0.0,
  release: F64 = 0.02,
  pan: F64 = 0.0,
  room: F64 = 0.0,
}

// A number that falls from 1 toward 0, by the same fraction at every frame.
type Fade { value: F64 = 1.0, rate: F64 }

fn Fade.new(seconds: F64) -> Fade { Fade { rate: (-seconds_per_frame / seconds).exp() } }

fn Fade.next(edit self) -> F64 {
  // It stops short of zero, since arithmetic on the very smallest floats is slow.
  if @value > 0.000001 { @value *= @rate }
  @value
}

pub type Voice {
  pub readonly patch: Patch,
  held_for: F64,
  sweep: Fade,
  bend: Fade,
  decay: Fade,
  release: Fade,
  age: F64 = 0.0,
  phase: F64 = 0.0,
  noise: u32 = 0x9e3779b9,
  low: F64 = 0.0,
  band: F64 = 0.0,
}

pub fn Voice.new(patch: Patch, held_for: F64) -> Voice {
  Voice {
    patch,
    held_for,
    sweep: Fade(patch.sweep),
    bend: Fade(0.022),
    decay: Fade(patch.decay),
    release: Fade(patch.release),
  }
}

// Ends the note as quickly as it can without a click.
pub fn Voice.choke(edit self) {
  @held_for = 0.0
  @release.rate = Fade(0.003).rate
}

// Lengthens or shortens what's left of the note.
pub fn Voice.stretch(edit self, factor: F64) { @held_for = @age + (@held_for - @age) * factor }

pub fn Voice.is_over(self) -> Bool { @loudness() < 0.001 }

fn Voice.loudness(self) -> F64 {
  (@patch.sustain + (1.0 - @patch.sustain) * @decay.value) * @release.value
}

pub fn Voice.next(edit self) -> F64 {
  @age += seconds_per_frame
  _ = @decay.next()
  if @age > @held_for { _ = @release.next() }
  @oscillate() * @patch.gain * min(1.0, @age / @patch.attack) * @loudness()
}

fn Voice.oscillate(edit self) -> F64 {
  stride = @patch.hertz * seconds_per_frame * (1.0 + @patch.bend * @bend.next())
  @phase = fraction(@phase + stride)
  color = @patch.color.1 + (@patch.color.0 - @patch.color.1) * @sweep.next()
  match @patch.wave {
    :saw => @low_pass(saw(@phase, stride), color)
    :square => @low_pass(saw(@phase, stride) - saw(fraction(@phase + 0.5), stride), color)
    :fm(ratio) => sine(@phase + color * sine(@phase * ratio))
    :noise => {
      hiss = @white_noise()
      hiss - @low_pass(hiss, color)
    }
  }
}

// This is a state-variable filter, in the form that's stable at any frequency.
fn Voice.low_pass(edit self, input: F64, hertz: F64) -> F64 {
  pull = pi * hertz * seconds_per_frame
  band = (@band + pull * (input - @low)) / (1.0 + pull * (pull + 1.1))
  low = @low + pull * band
  @band = 2.0 * band - @band
  @low = 2.0 * low - @low
  low
}

// This is Marsaglia's xorshift.
fn Voice.white_noise(edit self) -> F64 {
  @noise ^= @noise <<% 13
  @noise ^= @noise >> 17
  @noise ^= @noise <<% 5
  F64(@noise) / 2_147_483_648.0 - 1.0
}

fn fraction(x: F64) -> F64 { x - x.floor() }

// The sine of a number of whole turns, to within a thousandth.
fn sine(turns: F64) -> F64 {
  x = 1.0 - 2.0 * fraction(turns)
  arch = 4.0 * x * (1.0 - x.abs())
  arch * (0.775 + 0.225 * arch.abs())
}

// Each tooth falls, which keeps it in phase with a sine. The jump between teeth is rounded off, or
// high notes would have false overtones.
fn saw(phase: F64, stride: F64) -> F64 {
  after_jump = max(0.0, 1.0 - phase / stride)
  before_jump = max(0.0, 1.0 - (1.0 - phase) / stride)
  1.0 - 2.0 * phase - after_jump * after_jump + before_jump * before_jump
}

test "the quick sine is close to the real one" {
  turns = F64(each(-20..40)) / 17.0
  expect (sine(turns) - (turns * 2.0 * pi).sin()).abs() < 0.0012
}
