import test_tabs { BrowserTab, becomes_true, css, wait }
import ./pages { clock, is_playing, open_with, orders_given, saved_song }
import ./rules/samples { quintet }
import ./rules/score { Score }
import ./rules/song { Song }

// A player that says it's at `step`, and moves on by `stride` each time that it's asked. The page
// asks about every 30 ms.
type Scripted { step: F64 = 0.0, stride: F64 = 0.0 }

Scripted is Monitor {
  fn position_after(edit self, _orders: List<Order>, _reported: F64) -> Monitor.position_after {
    @step += @stride
    :ok(@step)
  }
}

// It lasts 32 seconds, and a second has eight steps.
fn song() -> Song { quintet([30, 46, 96, 65]) }

fn play_from_week(week: Int) -> BrowserTab {
  tab = open_with(song())
  tab.set_frame_rate(20)
  tab.click("Play from week {week}")
  wait(200ms)
  tab
}

// How many seconds into the song the playhead is drawn, if the song lasts for `seconds`.
fn playhead(tab: BrowserTab, seconds: F64 = 32.0) -> F64 {
  style = tab.attribute(css("#playhead"), "style") else panic("there's no playhead")
  percent = style.replace("left: ", "").replace("%;", "").to_float() else panic("{style}")
  percent * seconds / 100.0
}

test "the playhead goes where the player is, less the sound that's yet to be heard"
    with test_tabs, Monitor = Scripted { step: 100.0, stride: 0.0001 } {
  set_time_limit(120s)
  tab = play_from_week(2)

  // Step 100 is at 12.5 s. The lead is 80 ms and the device's own, and the news is up to 30 ms old.
  expect 12.3 < playhead(tab) < 12.46

  // This player hardly moves, so the page's own clock mustn't carry the playhead on.
  wait(400ms)
  expect 12.3 < playhead(tab) < 12.46
}

test "the lead never puts the playhead in the week before the one that was asked for"
    with test_tabs, Monitor = Scripted { step: 64.0, stride: 0.0001 } {
  set_time_limit(120s)
  tab = play_from_week(2)
  expect playhead(tab) == 8.0 and tab.has_text(css("#headline"), "Week 2")
}

test "the page waits for a player that stands still, wherever that is"
    with test_tabs, Monitor = Scripted { step: each(192.0, 207.0) } {
  set_time_limit(120s)

  // The last week has only steps 192 to 207, and would be over in two seconds.
  tab = open_with(Song { ..song(), bars: 13 })
  tab.set_frame_rate(5)
  tab.click("Play from week 4")
  is_hidden = each(false, true)
  if is_hidden { tab.hide() }
  wait(2100ms)
  if is_hidden { tab.show() }
  wait(300ms)
  expect tab.is_visible("Pause") and tab.has_text(css("#clock"), "Bar 13 of 13")
}

test "a song ends in a hidden tab when the player gets there, and its last notes ring out"
    with test_tabs, Monitor = Scripted { step: 230.0, stride: 1.0 } {
  set_time_limit(120s)
  tab = play_from_week(4)
  tab.hide()

  // The song has 256 steps, which this player reaches some 800 ms after it starts.
  wait(400ms)
  expect is_playing(tab)
  wait(500ms)
  expect not is_playing(tab)
  expect clock(tab) == "Bar 1 of 16 · 0:00 / 0:32"
  expect orders_given() == [:start(Frozen.of(Score.of(song())), 12, false)]
}

test "the player hears of every edit, and starts the week again if its loops have changed"
    with test_tabs, Monitor = Scripted { step: 170.0, stride: 0.0001 } {
  set_time_limit(120s)
  tab = play_from_week(3)
  tab.type("Key", "D")
  wait(100ms)
  tab.click("Pad")
  wait(100ms)
  tab.click("Pause")
  wait(100ms)

  var in_d = song()
  in_d.home_key.tonic = 2
  var with_rivals = copy in_d
  with_rivals.set_rivals(0, 2, true)
  expect orders_given() == [
    :start(Frozen.of(Score.of(song())), 8, false),
    :swap(Frozen.of(Score.of(in_d))),
    :start(Frozen.of(Score.of(with_rivals)), 8, false),
    :stop,
  ]
}

test "a new note of the crowned hook is sounded, but never over the song"
    with test_tabs, Monitor = Scripted {} {
  set_time_limit(120s)
  tab = play_from_week(1)
  is_paused = each(false, true)
  if is_paused { tab.click("Pause") }
  tab.click("Edit Chorus")
  tab.press_in(css("#grid"), "enter")
  wait(100ms)
  expect tab.count(css(".note")) == 5
  expect orders_given().count(order => order is :strike(_)) == if is_paused { 1 } else { 0 }
}

// The real player, which makes 30 ms of sound each time that it's asked. To save time, it skips to
// the last 300 ms of the first week that it's given.
type Real { player: Player = Player(), has_begun: Bool = false }

Real is Monitor {
  fn position_after(edit self, orders: List<Order>, _reported: F64) -> Monitor.position_after {
    play_for(edit @player, 30ms)
    for order in orders {
      if not @has_begun and order is :start(score, bar, _) {
        @player.start(score.value, bar: bar + 3)
        play_for(edit @player, 1700ms)
        @has_begun = true
      } else {
        @player.obey(order)
      }
    }

    :ok(@player.position)
  }
}

fn play_for(edit player: Player, time: Duration) {
  var block = List.filled(2 * (time.ms() * sample_rate / 1000), F32(0.0))
  player.fill(edit block)
}

// Where the player last said it was, in seconds.
fn player_time() -> F64 {
  :ok(step) = Monitor.position_after.calls.last()?.result else panic("it hasn't been asked")
  step / 8.0
}

test "however Bars changes as a week ends, the playhead is where the sound is, or both have ended"
    with test_tabs, Monitor = Real {} {
  set_time_limit(240s)
  tab = open_with(song())
  tab.set_frame_rate(50)
  for label in ["Play from week 3", "Keep this week"] { tab.click(label) }

  // Week 3 ends at 24 seconds. The song is to end with it, soon after, later, or long before.
  (bars, bar_after) = each<(Int, Int?)>((12, none), (13, some(13)), (20, some(13)), (8, some(1)))
  moment = each(23.8, 23.95, 24.05)
  tab.type("Bars", "{bars}")
  expect becomes_true(3s, () => playhead(tab) >= moment)
  tab.press("enter")
  wait(400ms)
  expect saved_song(tab).bars == bars
  expect tab.has_text(css("#clock"), "Bar {bar_after else 1} of {bars} ")
  expect is_playing(tab) == (bar_after is not none)
  if bar_after is none {
    expect player_time() >= F64(2 * bars)
  } else {
    expect 0.0 < player_time() - playhead(tab, seconds: F64(2 * bars)) < 0.2
  }
}
