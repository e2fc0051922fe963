import json
import test_tabs { BrowserTab, css, open_blank_tab, open_tab, wait }
import ./rules/samples { quintet }

with test_tabs

const notice = "Your saved song couldn't be read, so this is a fresh one."

fn open_with_text(text: Str) -> BrowserTab {
  tab = open_blank_tab()
  tab.store(:local, "song", text)
  tab.visit("/")
  tab
}

fn change_tempo(tab: BrowserTab) {
  tab.type("Tempo", "99")
  tab.press("enter")
}

test "a saved song that's cut short gets a notice until that's dismissed, and its text is kept" {
  whole = json.encode(quintet([30, 96]))
  text = whole.first_bytes(whole.size - 20)
  tab = open_with_text(text)
  wait(10m)
  expect tab.value("Title") == "Midnight Request Line" and tab.is_visible(notice)
  tab.click("Dismiss")
  change_tempo(tab)
  expect not tab.is_visible(notice)
  tab.reload()
  expect not tab.is_visible(notice) and tab.value("Tempo") == "99"
  expect tab.stored(:local, "song.unread") == text
}
