// The buttons that act on the song as a whole.
import icons { Icon }
import widgets/menus
import ../downloads
import ../rules/kits { Kit }
import ../sharing
import ../studio

pub view Toolbar() {
  <div class="toolbar" role="group" aria-label="Song">
    <button
      class="ghost icon"
      aria-label="Undo"
      data-tip="Undo"
      disabled={not studio.can_undo}
      on.click={studio.undo()}
    >
      <Icon name={icons.undo_2}/>
    </button>
    <button
      class="ghost icon"
      aria-label="Redo"
      data-tip="Redo"
      disabled={not studio.can_redo}
      on.click={studio.redo()}
    >
      <Icon name={icons.redo_2}/>
    </button>
    <menus.Menu class="ghost">
      view label() {
        <Icon name={icons.disc_3}/>
        "New"
      }
      for kit in Kit.all {
        <menus.MenuItem on.click={sharing.open_kit(kit)}>{kit.label}</menus.MenuItem>
      }
    </menus.Menu>
    <button class="ghost" data-tip="Copy a link to this song" on.click={sharing.copy_link()}>
      <Icon name={icons.link}/>
      "Share"
    </button>
    <button
      class="ghost"
      data-tip="Download the notes, with a track for each loop"
      on.click={downloads.save_midi()}
    >
      <Icon name={icons.piano}/>
      "MIDI"
    </button>
    <button
      class="primary"
      data-tip="Download the track as a sound file"
      disabled={downloads.save_wav.running}
      on.click={downloads.save_wav()}
    >
      <Icon name={icons.download}/>
      if downloads.save_wav.running { "Recording…" } else { "WAV" }
    </button>
  </div>
}
