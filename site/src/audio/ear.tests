// Finds the hats in some sound, by its samples alone.
import ./voice { sample_rate }

// When each hat begins, to the nearest millisecond. A hat is far hissier than a bass or its own
// echo, so it begins where the samples turn sharply, after 10 ms in which they haven't.
pub fn hat_times(samples: [F64]) -> List<Int> {
  var times = List<Int>(), last_turn = -sample_rate
  for frame in 2..samples.size {
    if (samples[frame] - 2.0 * samples[frame - 1] + samples[frame - 2]).abs() < 0.03 { continue }
    if frame - last_turn > sample_rate / 100 {
      times.push((frame * 1000 + sample_rate / 2) / sample_rate)
    }

    last_turn = frame
  }

  times
}

// The left channel of a WAV file.
pub fn left_of(file: [u8]) -> List<F64> {
  List.filled_by((file.size - 44) / 4, frame => {
    F64(i16.wrap(file.le16(44 + 4 * frame) else panic("it's cut short"))) / 32_767.0
  })
}
