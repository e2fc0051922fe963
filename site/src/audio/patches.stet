// How each instrument and drum sounds.
import ../rules/instruments { Drum, Instrument }
import ../rules/strikes { Sound, Strike }
import ../rules/swing { ticks_per_step }
import ./voice { Patch, Voice }

// A drum rings until it dies away, however short its note is.
const ringing_seconds = 10.0

// This leaves room for the whole band to play without being squashed by the limiter.
const volume = 0.8

pub fn voices_for(strike: Strike, ticks_held: Int, seconds_per_step: F64) -> List<Voice> {
  // A note is let go a little early, so that it's already fading when its step ends.
  seconds = (F64(ticks_held) / F64(ticks_per_step) - 0.25) * seconds_per_step
  held_for = if strike.sound is :drum(_) { ringing_seconds } else { seconds }
  force = volume * F64(strike.velocity) / 127.0
  layers(strike.sound, seconds)
    .map(patch => Voice(Patch { ..patch, gain: patch.gain * force }, held_for))
}

fn layers(sound: Sound, seconds: F64) -> List<Patch> {
  match sound {
    :tone(instrument, pitch) => tone(instrument, 440.0 * (F64(pitch - 69) / 12.0).exp2())
    :drum(which) => drum(which)
    :riser => [
      Patch {
        wave: :noise,
        gain: 0.05,
        color: (200.0, 7000.0),
        sweep: seconds,
        attack: seconds,
        sustain: 1.0,
        room: 0.5,
      },
    ]
  }
}

fn tone(instrument: Instrument, hertz: F64) -> List<Patch> {
  match instrument {
    :kit => []
    :round_bass => [
      Patch { wave: :fm(1.0), hertz, gain: 0.16, color: (0.25, 0.14), sustain: 0.7 },
      Patch { wave: :saw, hertz, gain: 0.1, color: (700.0, 320.0), sustain: 0.7 },
    ]
    :saw_bass => [
      Patch { wave: :saw, hertz, gain: 0.36, color: (2200.0, 380.0), sweep: 0.07, sustain: 0.7 },
    ]
    :pad => widened(Patch {
      wave: :saw,
      hertz,
      gain: 0.06,
      color: (500.0, 1500.0),
      sweep: 0.7,
      attack: 0.15,
      sustain: 1.0,
      release: 0.08,
      room: 0.6,
    })
    :piano => widened(Patch {
      wave: :fm(1.0),
      hertz,
      gain: 0.06,
      color: (0.36, 0.08),
      sweep: 0.25,
      decay: 0.8,
      release: 0.05,
      room: 0.3,
    })
    :stab => widened(Patch {
      wave: :saw,
      hertz,
      gain: 0.09,
      color: (6000.0, 900.0),
      sweep: 0.08,
      sustain: 0.3,
      room: 0.35,
    })
    :pluck => [
      Patch {
        wave: :square,
        hertz,
        gain: 0.19,
        color: (5000.0, 1000.0),
        sweep: 0.07,
        sustain: 0.25,
        release: 0.06,
        pan: -0.15,
        room: 0.5,
      },
    ]
    :bell => [
      Patch {
        wave: :fm(4.0),
        hertz,
        gain: 0.15,
        color: (0.22, 0.02),
        decay: 0.5,
        release: 0.15,
        pan: 0.3,
        room: 0.7,
      },
    ]
    :lead => widened(Patch {
      wave: :saw,
      hertz,
      gain: 0.15,
      color: (7000.0, 3600.0),
      attack: 0.008,
      sustain: 0.75,
      release: 0.04,
      room: 0.45,
    })
      + [
        Patch {
          wave: :square,
          hertz: hertz / 2.0,
          gain: 0.06,
          color: (2400.0, 1600.0),
          sustain: 0.75,
        },
      ]
  }
}

// Two copies, one to each side and slightly out of tune with each other.
fn widened(patch: Patch) -> List<Patch> {
  [
    Patch { ..patch, hertz: patch.hertz * 0.9965, pan: -0.6 },
    Patch { ..patch, hertz: patch.hertz * 1.0035, pan: 0.6 },
  ]
}

fn drum(which: Drum) -> List<Patch> {
  match which {
    :kick => [
      skin(50.0, gain: 0.62, decay: 0.11, bend: 3.0),
      hiss(2000.0, gain: 0.08, decay: 0.004),
    ]
    :tom => [skin(98.0, gain: 0.42, decay: 0.13, bend: 0.7)]
    :high_tom => [skin(147.0, gain: 0.38, decay: 0.11, bend: 0.7)]
    :snare => [skin(180.0, gain: 0.28, decay: 0.05, bend: 0.5), hiss(900.0, gain: 0.2, decay: 0.06)]
    :clap => [
      Patch { ..hiss(1100.0, gain: 0.18, decay: 0.045), attack: 0.012, pan: -0.2, room: 0.5 },
    ]
    :hat => [Patch { ..hiss(12_000.0, gain: 0.16, decay: 0.016), pan: 0.25 }]
    :open_hat => [Patch { ..hiss(11_000.0, gain: 0.12, decay: 0.08), pan: 0.25 }]
    :crash => [Patch { ..hiss(5000.0, gain: 0.13, decay: 0.5), pan: -0.25, room: 0.5 }]
  }
}

fn skin(hertz: F64, gain: F64, decay: F64, bend: F64) -> Patch {
  Patch { wave: :fm(1.0), hertz, gain, decay, bend, attack: 0.001 }
}

fn hiss(above: F64, gain: F64, decay: F64) -> Patch {
  Patch { wave: :noise, color: (above, above), gain, decay, attack: 0.001, room: 0.2 }
}
