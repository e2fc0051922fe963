import test_tabs { BrowserTab, css, wait }
import ./gestures { drag_line }
import ./pages { Metronome, clock, enter, mark_cell, open_with, orders_given }
import ./rules/arrangement { arrange }
import ./rules/careers { Career }
import ./rules/kits { Kit }
import ./rules/samples { late_hook, quintet, shuffle }
import ./rules/song { Song }
import ./speaker { Monitor }

with test_tabs

// At 120 beats a minute, a bar takes two seconds and a week takes eight.
fn open_quintet() -> BrowserTab {
  tab = open_with(quintet([30, 46, 96, 65]))
  tab.set_frame_rate(5)
  tab
}

test "the clock and the playhead follow the song, which rewinds after its last bar"
    with Monitor = Metronome() {
  set_time_limit(240s)
  tab = open_quintet()
  tab.click("Play from week 4")
  wait(4300ms)
  expect clock(tab) == "Bar 15 of 16 · 0:28 / 0:32"
  (chart, playhead) = (tab.bounding_box(css("#curve")), tab.bounding_box(css("#playhead")))
  expect 28.0 <= (playhead.x - chart.x) / chart.width * 32.0 <= 28.5
  wait(3400ms)
  expect tab.is_visible("Pause")
  wait(600ms)
  expect tab.is_visible("Play") and clock(tab) == "Bar 1 of 16 · 0:00 / 0:32"
}

test "Space pauses, and then picks up from the start of the week" with Monitor = Metronome() {
  set_time_limit(120s)
  tab = open_quintet()
  tab.press("space")
  wait(2500ms)
  tab.press("space")
  wait(5s)
  expect clock(tab) == "Bar 2 of 16 · 0:02 / 0:32"
  tab.press("space")
  expect tab.is_visible("Pause") and clock(tab) == "Bar 1 of 16 · 0:00 / 0:32"
}

test "a finished stroke plays at once, from the first week that it touched" {
  tab = open_quintet()
  drag_line(tab, (130, 20), (60, 20))
  expect tab.is_visible("Play")
  tab.pointer_up()
  expect tab.is_visible("Pause") and clock(tab) == "Bar 5 of 16 · 0:08 / 0:32"
}

test "an undo that changes who is playing starts the week again" with Monitor = Metronome() {
  set_time_limit(120s)
  tab = open_quintet()
  drag_line(tab, (48, 65), (95, 65))
  tab.pointer_up()
  wait(4500ms)
  tab.click("Undo")
  expect clock(tab) == "Bar 5 of 16 · 0:08 / 0:32"
}

test "a loop that's heard alone goes round and round, while the song keeps its place"
    with Monitor = Metronome() {
  set_time_limit(120s)
  tab = open_quintet()
  tab.click("Play from week 2")
  tab.click("Hear it alone")
  wait(5100ms)
  expect 7.0 < (tab.attribute(css("#needle"), "x1")?.to_float() else 0.0) < 9.5
  expect tab.is_visible("Play") and clock(tab) == "Bar 5 of 16 · 0:08 / 0:32"
  tab.click("Stop")
  expect tab.count(css("#needle")) == 0
}

test "a solo ends when another loop is opened, or its own is removed" {
  tab = open_quintet()
  tab.click("Hear it alone")
  for label in each(["Edit Root", "Edit Kick"], ["Remove", "Undo"]) { tab.click(label) }
  expect tab.value("Name") == "Kick" and tab.is_visible("Hear it alone")
}

test "the grid has a needle only in the weeks that its loop plays in" {
  tab = open_quintet()
  tab.click("Play from week 2")
  expect tab.count(css("#needle")) == 0
  tab.click("Play from week 3")
  expect tab.count(css("#needle")) == 1
}

test "the needle and the clip skip the rest that a short last week skips" {
  tab = open_with(late_hook())
  tab.click("Edit Chorus")
  tab.click("Play from week 3")
  expect tab.attribute(css("#needle"), "x1")?.to_float()?.floor() == 32.0
  expect tab.attribute(css(".lane:nth-child(5) .clip path"), "d") == "M4 8h4M12 6h12"
}

test "an undo that brings back another kit starts the week again, though it uses the same slots"
    with Monitor = Metronome() {
  set_time_limit(120s)
  house = Song { ..Kit.house.song(), curve: Career.radio_staple.curve() }
  expect arrange(house).sections[2].mix == arrange(Kit.synth_pop.song()).sections[2].mix
  tab = open_with(house)
  tab.set_frame_rate(5)
  for label in ["New", "Synth-pop loops", "Replace", "Play from week 3"] { tab.click(label) }
  wait(2500ms)
  expect clock(tab).starts_with("Bar 10 of 64")
  tab.click("Undo")
  expect clock(tab).starts_with("Bar 9 of 80")
}

test "ticking a hook while it plays before the peak starts the week again without it"
    with Monitor = Metronome() {
  set_time_limit(120s)
  tab = open_with(Kit.synth_pop.song())
  tab.set_frame_rate(5)
  for label in ["Edit Verse tune", "Play from week 4"] { tab.click(label) }
  wait(2500ms)
  expect clock(tab).starts_with("Bar 14 of 64") and tab.count(css("#needle")) == 1
  tab.click("Not before the peak")
  expect clock(tab).starts_with("Bar 13 of 64") and tab.count(css("#needle")) == 0
}

test "a mark starts the week again if it changes who's playing, and otherwise the song carries on"
    with Monitor = Metronome() {
  set_time_limit(120s)
  tab = open_quintet()
  tab.click("Play from week 2")
  wait(2500ms)
  tab.click(mark_cell(2, 2))
  expect tab.has_text(css("#clock"), "Bar 6 of 16")
  tab.click(mark_cell(0, 2))
  expect tab.has_text(css("#clock"), "Bar 5 of 16") and tab.is_visible("Pause")
}

test "a new tempo takes over where the song has got to" with Monitor = Metronome() {
  set_time_limit(120s)
  tab = open_with(quintet([30, 96]))
  tab.set_frame_rate(5)
  tab.click("Play")
  wait(2200ms)
  enter(tab, "Tempo", "60")
  wait(4s)
  expect tab.has_text(css("#clock"), "Bar 3 of 8")
}

test "a new swing takes over where the song has got to, and so does its Undo"
    with Monitor = Metronome() {
  set_time_limit(120s)
  tab = open_with(shuffle(:off))
  tab.set_frame_rate(5)
  tab.click("Play")
  wait(4300ms)
  tab.type("Swing", "Medium")
  wait(200ms)
  expect tab.has_text(css("#clock"), "Bar 3 of 8") and tab.is_visible("Pause")
  tab.click("Undo")
  wait(200ms)
  expect tab.has_text(css("#clock"), "Bar 3 of 8") and tab.value("Swing") == "off"
  (straight, swung) = (Frozen.of(Score.of(shuffle(:off))), Frozen.of(Score.of(shuffle(:medium))))
  expect orders_given() == [:start(straight, 0, false), :swap(swung), :swap(straight)]
}

test "a loop that's heard alone has the swing, and carries on with a new one"
    with Monitor = Metronome() {
  set_time_limit(120s)
  tab = open_with(shuffle(:hard))
  tab.set_frame_rate(5)
  tab.click("Hear it alone")
  wait(200ms)
  tab.type("Swing", "Light")
  wait(200ms)
  alone = Score.solo(shuffle(:off), shuffle(:off).loops[0])
  expect orders_given() == [
    :start(Frozen.of(Score { ..alone, swing: :hard }), 0, true),
    :swap(Frozen.of(Score { ..alone, swing: :light })),
  ]
}

test "a song that's cut short behind the playhead starts again" {
  tab = open_with(quintet([30, 30, 96, 96]))
  tab.click("Play from week 4")
  enter(tab, "Bars", "8")
  expect tab.has_text(css("#clock"), "Bar 1 of 8") and tab.is_visible("Pause")
}
