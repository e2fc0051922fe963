import json
import test_tabs { css, open_tab, wait }
import ./pages { enter, mine, open_with, open_with_text, positions }
import ./rules/link
import ./rules/samples { quintet }

with test_tabs

const notice = "Your saved song couldn't be read, so this is a different one."

test "a saved song that's cut short gets a notice until that's dismissed, and its text is kept" {
  whole = json.encode(quintet([30, 96]))
  text = whole.first_bytes(whole.size - 20)
  tab = open_with_text(text)
  wait(10m)
  expect tab.value("Title") == "Midnight Request Line" and tab.is_visible(notice)
  tab.click("Dismiss")
  enter(tab, "Tempo", "99")
  expect not tab.is_visible(notice)
  tab.reload()
  expect not tab.is_visible(notice) and tab.value("Tempo") == "99"
  expect tab.stored(:local, "song.unread") == text
}

test "the page shows the saved song or the notice, however the text is damaged and whenever" {
  set_time_limit(240s)
  whole = json.encode(quintet([30, 96]))
  (text, is_readable) = each<(Text, Bool)>(
    (whole, true),
    ("", false),
    ("null", false),
    (whole.first_bytes(whole.size / 2), false),
    (whole + "x", false),
    (whole.replace(`"tempo":120`, `"tempo":999`), false),
    (whole.replace(`"slot":1`, `"slot":0`), false),
    (whole.replace(`"lead"`, `"banjo"`), false),
  )

  // The text is there as the page opens, or another tab writes it once the page has the song.
  is_late = each(false, true)
  tab = open_with_text(if is_late { whole } else { text })
  if is_late { tab.store(:local, "song", text) }
  has_song = is_readable or is_late
  expect (tab.value("Title") == "Quintet") == has_song

  // Carrying on with the opening song doesn't dismiss the notice.
  enter(tab, "Tempo", "99")
  expect tab.texts(css(".toast")).map(it => it.contains(notice))
    == if has_song { [] } else { [true] }
  expect tab.stored(:local, "song.unread") == if is_readable { none } else { some(text) }
}

test "a first visit has no notice, and nor does the next" {
  tab = open_tab("/")
  expect tab.count(css(".toast")) == 0
  tab.reload()
  expect tab.count(css(".toast")) == 0
}

fn theirs() -> Song { Song { ..quintet([30, 96]), title: "Theirs" } }

fn their_link() -> Text { "/#song={link.pack(theirs())}" }

test "a link's song isn't called a fresh one when the saved song can't be read" {
  text = Text(json.encode(mine()).first_bytes(500))
  tab = open_with_text(text, address: their_link())
  wait(1s)
  expect tab.value("Title") == "Theirs" and tab.stored(:local, "song.unread") == text
  expect tab.has_text(css(".toast"), "Your saved song couldn't be read")
  expect not tab.has_text(css(".toast"), "fresh")
}

test "the notice stays, and calls no song fresh that isn't, however that song comes to be open" {
  set_time_limit(120s)
  tab = open_with_text("\{", address: each("/", "/#song=AAAA"))
  wait(10s)
  expect tab.value("Title") == "Midnight Request Line" and tab.is_visible(notice)
  if each(true, false) {
    tab.visit(their_link())
  } else {
    tab.store(:local, "song", json.encode(theirs()))
  }

  wait(1s)
  expect tab.value("Title") == "Theirs" and tab.is_visible(notice)
  expect not tab.has_text(css(".toasts"), "fresh")
}

test "Undo can't erase what was done in another tab" {
  tab = open_with(quintet([30, 46, 65, 96]))
  tab.click("Comeback")
  other = open_tab("/")
  other.click("Overnight smash")
  expect positions(tab) == positions(other) and tab.is_disabled("Undo")
}

test "Undo goes back just 200 changes, and a new change leaves nothing to redo" {
  set_time_limit(480s)
  tab = open_tab("/")
  enter(tab, "Tempo", "90")
  for _ in 0..100 {
    for tempo in ["101", "100"] { enter(tab, "Tempo", tempo) }
  }

  for _ in 0..200 {
    expect tab.is_enabled("Undo")
    tab.click("Undo")
  }

  expect tab.is_disabled("Undo") and tab.value("Tempo") == "90" and tab.is_enabled("Redo")
  enter(tab, "Tempo", "80")
  expect tab.is_disabled("Redo")
}
