# Reviews

## 2027-01-08, after swing

One small bug, and some gaps for the owner to decide. No proved rule was seen to break.

### What I tried

All of it was on the built page, in Chromium. Nothing was judged by ear, and no music program opened a file.

- **293 random songs,** with up to ten loops, 8 to 192 bars, short last weeks, copies of the hook, rivals, ticks, marks and each swing. I checked the peak, the places, the set-aside marks, the lanes and the time and pitch of each loop's MIDI notes against a separate model of the rules, and the fills' times too. All agreed, and each song came back from its link.
- **640 random clicks, drags and keys,** undone and redone in runs of 80. Nothing panicked or was lost.
- **By hand:** the four swings in the WAV, two tabs, the Back button, full and blocked storage, links cut short, odd titles, half-typed fields, drags that leave the chart, and touch on a phone's screen.
- **Live sound.** The opening song had no dropouts, even when it was edited at 192 bars. Ten busy loops at 192 bars lost about 40 ms at each edit. With all 9,600 cells filled, a quarter of the sound dropped out.

### Bugs

1. **Shortening a song just as its new last week ends replays it all, under a frozen playhead.** It takes an edit in about the last tenth of a second of that week, so it's rare, and nothing is lost.
   - **Input:** In the opening song, click week 15's number and then "Keep this week". Type 60 in Bars, and press Enter just before week 15 ends. It happened with the playhead 60 ms and 90 ms from the end, but not 190 ms.
   - **Right answer:** The song stops after bar 60, as it does if Enter comes a moment sooner. README.md says that playing stops at the end, and that an edited week carries on if it has the same loops and ends on the same bar. If the song does go back to bar 1, the playhead has to go with it.
   - **What it did:** The sound went on for two more minutes, the length of the whole song. For the first 112 seconds, the clock stood at "Bar 57 of 60 · 1:52 / 2:00".

### For the owner to decide

README.md or an earlier closing note names each of these, or the rule behind it. I saw each one happen.

1. **Should a link be able to replace the only copy of a song?** With my own song open, I opened a link in a second tab, chose Replace, and closed that tab. My song was gone from storage, and the first tab had changed to the link's song, with no notice and no Undo. The dialog does say that Undo works "only for a while".
2. **May swing clip a stab at the end of a week?** With Hard, a one-sixteenth stab on each bar's last sixteenth lasts 24, 24, 24 and 12 ticks in a week's four bars. The ticket says that it mustn't be clipped. The WAV's closing fade also takes a third off the level of a snare on the song's last sixteenth, at a tempo of 120, and takes nothing with Off.
3. **Should the crowned hook's pitches wait, even on other rows?** Crown a hook with Octave set to High, and write it again seven rows up in a Middle hook with the same sound. The copy plays the very same notes from week 1, though the peak is week 12.
4. **Should Undo restart the week between two songs whose loops have the same names?** That's so of any two that began as Empty loops and weren't renamed. Undoing a link's song in bar 3 swapped in the other song's notes and sounds, and carried on from bar 3.
5. **Should the page say when eight-bar weeks hide a mark?** Keep Heartbeat out of week 4, and set Phrase to 8 bars. Heartbeat plays in those bars, no mark is drawn, and the page says "No marks are set aside".
6. **Should a hook that plays alone thin out the whole song?** Make Big chorus the rival of every loop in the opening song. Every week then has just one loop, and neither drum loop is ever played, since No. 1 is the hook by itself.
7. **Should the "fresh one" notice show over a link's song?** If the saved song can't be read and the page is opened from a link, it shows the link's song and says "this is a fresh one".

The Limits in README.md that I tried are as it says. A killed browser lost an edit that was three seconds old. A bell rang into its rival's week, at a third of its level. A hook skipped two empty bars in a one-bar last week. The build from before swing refused a new link, and dropped a saved song's swing.
