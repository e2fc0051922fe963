// The files that a finished track can be taken away in.
import worker
import widgets/toasts
import ./audio/midi
import ./audio/wav
import ./rules/score { Score }
import ./studio

pub action save_wav() {
  skip if running

  song = copy studio.saved
  bytes = await worker.run(() => wav.encode(Score.of(song))) else return toasts.show(
    "The recording couldn't be made. Reload the page and try again.",
    kind: :error,
  )

  Files.download(Files.from_bytes("{song.title}.wav", "audio/wav", bytes))
}

pub fn save_midi() {
  Files.download(
    Files.from_bytes("{studio.saved.title}.mid", "audio/midi", midi.encode(studio.saved))
  )
}
