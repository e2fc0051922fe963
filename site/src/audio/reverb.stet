// A small room, made of four echoes that feed one another.

const feedback = 0.8
const damping = 0.4

type Echo { samples: List<F64>, at: Size = 0, softened: F64 = 0.0 }

fn Echo.new(frames: Size) -> Echo { Echo { samples: List.filled(frames, 0.0) } }

// High notes die away sooner than low ones, as they do in a real room.
fn Echo.hear(edit self) -> F64 {
  @softened += (@samples[@at] - @softened) * damping
  @softened
}

fn Echo.send(edit self, sample: F64) {
  // The offset keeps a silent room away from the smallest floats, whose arithmetic is slow.
  @samples[@at] = sample + 0.000000000001
  @at = if @at + 1 == @samples.size { 0 } else { @at + 1 }
}

pub type Reverb { echoes: [Echo; 4] }

// The lengths are primes, so that the echoes don't pile up into a note.
pub fn Reverb.new() -> Reverb {
  Reverb { echoes: [Echo(1433), Echo(1867), Echo(2399), Echo(3011)] }
}

// Takes one frame of sound, and gives what comes back on the left and the right.
pub fn Reverb.next(edit self, input: F64) -> (F64, F64) {
  a = @echoes[0].hear()
  b = @echoes[1].hear()
  c = @echoes[2].hear()
  d = @echoes[3].hear()
  share = feedback / 2.0
  @echoes[0].send(input + (a + b + c + d) * share)
  @echoes[1].send(input + (a - b + c - d) * share)
  @echoes[2].send(input + (a + b - c - d) * share)
  @echoes[3].send(input + (a - b - c + d) * share)
  ((a + c) * 0.4, (b + d) * 0.4)
}
