# Reviews

## 2027-01-08, after swing

One small bug, and some gaps for the owner to decide. No proved rule was seen to break.

### What I tried

All of it was on the built page, in Chromium. Nothing was judged by ear, and no music program opened a file.

- **293 random songs,** with up to ten loops, 8 to 192 bars, short last weeks, copies of the hook, rivals, ticks, marks and each swing. I checked the peak, the places, the set-aside marks, the lanes and the time and pitch of each loop's MIDI notes against a separate model of the rules, and the fills' times too. All agreed, and each song came back from its link.
- **640 random clicks, drags and keys,** undone and redone in runs of 80. Nothing panicked or was lost.
- **By hand:** the four swings in the WAV, two tabs, the Back button, full and blocked storage, links cut short, odd titles, half-typed fields, drags that leave the chart, and touch on a phone's screen.
- **Live sound.** The opening song had no dropouts, even when it was edited at 192 bars. Ten busy loops at 192 bars lost about 40 ms at each edit. With all 9,600 cells filled, a quarter of the sound dropped out.

### Bugs

1. **Shortening a song just as its new last week ends replays it all, under a frozen playhead.** It takes an edit in about the last tenth of a second of that week, so it's rare, and nothing is lost.
   - **Input:** In the opening song, click week 15's number and then "Keep this week". Type 60 in Bars, and press Enter just before week 15 ends. It happened with the playhead 60 ms and 90 ms from the end, but not 190 ms.
   - **Right answer:** The song stops after bar 60, as it does if Enter comes a moment sooner. README.md says that playing stops at the end, and that an edited week carries on if it has the same loops and ends on the same bar. If the song does go back to bar 1, the playhead has to go with it.
   - **What it did:** The sound went on for two more minutes, the length of the whole song. For the first 112 seconds, the clock stood at "Bar 57 of 60 · 1:52 / 2:00".

### For the owner to decide

README.md or an earlier closing note names each of these, or the rule behind it. I saw each one happen.

1. **Should a link be able to replace the only copy of a song?** With my own song open, I opened a link in a second tab, chose Replace, and closed that tab. My song was gone from storage, and the first tab had changed to the link's song, with no notice and no Undo. The dialog does say that Undo works "only for a while".
2. **May swing clip a stab at the end of a week?** With Hard, a one-sixteenth stab on each bar's last sixteenth lasts 24, 24, 24 and 12 ticks in a week's four bars. The ticket says that it mustn't be clipped. The WAV's closing fade also takes a third off the level of a snare on the song's last sixteenth, at a tempo of 120, and takes nothing with Off.
3. **Should the crowned hook's pitches wait, even on other rows?** Crown a hook with Octave set to High, and write it again seven rows up in a Middle hook with the same sound. The copy plays the very same notes from week 1, though the peak is week 12.
4. **Should Undo restart the week between two songs whose loops have the same names?** That's so of any two that began as Empty loops and weren't renamed. Undoing a link's song in bar 3 swapped in the other song's notes and sounds, and carried on from bar 3.
5. **Should the page say when eight-bar weeks hide a mark?** Keep Heartbeat out of week 4, and set Phrase to 8 bars. Heartbeat plays in those bars, no mark is drawn, and the page says "No marks are set aside".
6. **Should a hook that plays alone thin out the whole song?** Make Big chorus the rival of every loop in the opening song. Every week then has just one loop, and neither drum loop is ever played, since No. 1 is the hook by itself.
7. **Should the "fresh one" notice show over a link's song?** If the saved song can't be read and the page is opened from a link, it shows the link's song and says "this is a fresh one".

The Limits in README.md that I tried are as it says. A killed browser lost an edit that was three seconds old. A bell rang into its rival's week, at a third of its level. A hook skipped two empty bars in a one-bar last week. The build from before swing refused a new link, and dropped a saved song's swing.

## 2027-01-08, a second look

Three bugs, all in the page's controls and none in the arrangement, and four more questions for the owner. The code is as it was for the review above, whose bug and questions still stand.

### What I tried

I looked where that review didn't, on the built page in Chromium. Touch was emulated, and nothing was judged by ear. I didn't check the arranger against a model again.

- **Doing things twice:** double clicks and double taps on the loops' names, the buttons that add, vary and remove a loop, the New menu and the dialog, in windows of five sizes.
- **A connection that drops** after the page has loaded, a refused clipboard, and a tab that's frozen or left for another page while a second tab edits the song.
- **The pitches in the WAV.** On all eight pitched instruments, in four keys and scales and all three octaves, each of 552 pitches was the one that its row's name gives.
- **Links:** all 1,276 ways to cut one short were refused. Of 300 with a byte changed or a huge number put in, none panicked, and nine were offered as songs.
- **Keys and fields:** Undo and Space with the focus in various places, a held arrow, typing during playback, a half-composed title, and a click on a lane with Bars half typed. Also 80 clicks on the grid at four zooms, dark mode, and names with markup or Hebrew in them. All were right.
- **Long recordings.** Ten busy loops at No. 1 for 192 bars took 89 seconds to make a WAV, which didn't clip. Playing or editing during a recording disturbed neither.

### Bugs

1. **A double click on a loop's name writes a note in that loop, or erases one.** The change is saved at once, with no notice. Undo takes it back, but only if it's noticed before the next reload.
   - **Input:** In the opening song, in a window of 1366 by 768, double-click the end of the word "Haze" beside its lane, as one might to open or rename it.
   - **Right answer:** Haze opens in the editor, with the notes that it had. The page says "Click a loop's name to edit it below", and nobody aimed at the grid.
   - **What it did:** The page jumped to the editor, and Haze gained a whole bar of Dm on top of its opening Am. All eight names gained a note, with 60 ms or 300 ms between the clicks. At 1440 by 790, a double click on "Long notes" erased its first note. On a phone's screen, a double tap changed six of the eight loops. It takes a window that's too short to show the editor already, and 1920 by 950 is one.
   - **Other buttons do the like.** At 1366 by 768, change the title, choose New and House loops, and double-click **Cancel**. That cut a notch in the line of the song that I was keeping, from No. 45 down to No. 89, and started it playing. A double click on **Replace** drew on the new song, so one Undo didn't bring mine back. At 1920 by 950, one on "+ Drums" or "+ Hook" gave the new loop a note.
2. **A finger can't drag on the grid of notes, and trying can leave the page.**
   - **Input:** On a touch screen of 1180 by 820, open Heartbeat, whose grid fits with nothing to scroll. Drag a finger along the Tom row over its first four cells. Then drag along the whole row, from left to right.
   - **Right answer:** Four hits, and then sixteen. The words under the grid say "drag along a row for several", and the same finger draws on the chart and marks along a lane.
   - **What it did:** Neither drag wrote anything, and holding still first didn't help. Chromium took the long one as Back, and left the page. A drag wrote nothing on a phone's screen either, nor in Verse tune, where the words say "drag to set its length". So a finger can write only the five lengths that have buttons, and not the three sixteenths that Big chorus is full of. Taps work.
3. **If the connection is down at the first sound, the page stays silent after it's back, and blames the browser.** Nothing is lost but Undo's history, to the reload that cures it.
   - **Input:** Load the page with nothing cached, and cut the connection. Press Play, or write a note. Restore the connection, and press Play.
   - **Right answer:** The song plays, now that it can. Failing that, the page says to reload, as WAV does in the same spot. README.md says that the page has no server, and doesn't say that the sound needs a connection.
   - **What it did:** Play, "Hear it alone" and a week's number were all silent, while the song's clock ran on. The page kept saying "This browser won't play the sound. It needs Web Audio, on an https page." After a reload, the same browser played it at the same address.

### For the owner to decide

I saw each of these happen, and README.md names none of them.

1. **Should there be a way to keep a song without the clipboard?** If the browser refuses it, Share says "This browser wouldn't copy the link", and shows the link nowhere. A link is the only way to keep a song that's about to be replaced.
2. **Should shortening a loop drop its later bars without a word?** With the focus on Big chorus's Length, Up and then Down goes from 4 bars to 2 and back. Bars 3 and 4 are then copies of bars 1 and 2, and only Undo brings back what was written.
3. **Should notes be spelled for their key?** E major's chords are named E, F♯m, A♭m, A, B, C♯m and E♭dim, where a musician would expect G♯m and D♯dim. F minor has C♯ for D♭. They sound right.
4. **Should the page work in high-contrast mode?** With forced colors, the energy columns and the fills vanish, the playhead shows only where it crosses a clip, and the chosen career's name is white on cream.
