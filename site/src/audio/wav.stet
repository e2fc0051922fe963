// Records a score as a WAV file, in 16-bit stereo.
import ../rules/loops { steps_per_beat }
import ../rules/score { Score }
import ./player { Player }
import ./voice { sample_rate }

const channels = 2
const bytes_per_frame = 4
const frames_per_block = 256

// The file is exactly as long as the song's bars, so its last moment is faded to avoid a click.
const fade_frames = 4000

pub fn encode(score: Score) -> List<u8> {
  // A bar lasts 240 / tempo seconds, and the sound is as long as the bars, to the last whole frame.
  spec sound_bytes = score.bars.size * 240 * 44_100 / score.tempo * 4
  claim result.size == 44 + sound_bytes

  // The header says so too.
  claim result.le32(24) == 44_100 and result.le32(40) == sound_bytes

  frames = score.steps() * 60 * sample_rate / (score.tempo * steps_per_beat)
  prove frames * bytes_per_frame == sound_bytes
  var file = header(frames * bytes_per_frame)
  var player = Player(), block = List.filled(frames_per_block * channels, F32(0.0))
  player.start(score)
  for first in 0..frames by frames_per_block {
    invariant file.size == 44 + first * bytes_per_frame

    player.fill(edit block)
    for index in 0..min(frames_per_block, frames - first) * channels {
      invariant file.size == 44 + first * bytes_per_frame + index * 2

      frames_left = frames - first - index / channels - 1
      sample = F64(block[index]) * min(1.0, F64(frames_left) / F64(fade_frames))
      file.put_le16(u16.wrap((sample * 32_767.0).to_int_clamped(-32_767, 32_767)))
    }
  }

  file
}

fn header(sound_bytes: Int) -> List<u8> {
  var bytes = List<u8>()
  bytes.extend("RIFF")
  bytes.put_le32(u32(36 + sound_bytes))
  bytes.extend("WAVEfmt ")
  bytes.put_le32(16)  // This is the size of the six fields that follow.
  bytes.put_le16(1)   // The samples are plain integers.
  bytes.put_le16(channels)
  bytes.put_le32(sample_rate)
  bytes.put_le32(sample_rate * bytes_per_frame)
  bytes.put_le16(bytes_per_frame)
  bytes.put_le16(16)
  bytes.extend("data")
  bytes.put_le32(u32(sound_bytes))
  bytes
}
