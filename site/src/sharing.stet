// Sends the song out as a link, and takes in another from a link or a kit.
import browser
import router
import widgets/dialog
import widgets/toasts
import ./rules/kits { Kit }
import ./rules/link
import ./rules/song { Song }
import ./studio
import ./transport

const prefix = "song="

pub action copy_link() {
  skip if running

  (page_address, _) = window.location.href.cut('#')
  if await Clipboard.write("{page_address}#{prefix}{link.pack(studio.saved)}") {
    toasts.show("Link copied. The whole song is in it.", kind: :success)
  } else {
    toasts.show("This browser wouldn't copy the link.", kind: :error)
  }
}

task open_link {
  restart on router.fragment()

  fragment = router.fragment()
  packed = fragment.strip_prefix(prefix) else return
  if link.unpack(packed) is some(song) {
    // A change of address declines any question that's open, so this one has to finish first.
    _ = await Window.next_frame()
    await offer(song)
  } else {
    toasts.show("That link's song can't be read. It may have been cut short.", kind: :error)
  }

  // Otherwise a reload would offer the same song again, over any changes to it.
  router.replace("#")
}

pub action open_kit(kit: Kit) {
  skip if running

  await offer(kit.song())
}

// The page keeps one song, so it asks before it replaces one that has any work in it.
fn offer(song: Song) {
  if song == studio.saved { return }
  if not Kit.all.any(kit => kit.song() == studio.saved) {
    is_sure = await dialog.confirm(
      "Replace “{studio.saved.title}” with “{song.title}”?",
      detail: "Undo can bring it back, but only for a while. To keep it for good, share it and save the link.",
      accept: "Replace",
    )
    if not is_sure { return }
  }

  transport.rewind()
  studio.open(song)
}
