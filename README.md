# Draw a Hit's Career

Draw a song's excitement as a climb up the weekly chart, and the page arranges your loops into a whole track and plays it. It synthesizes all of its own sound, and has no server.

It's written in Stet, whose pages are experimental, and has been tried only in Chromium. To run it, use `stet run --watch`, and open the address that it prints. If you host it, the sound needs https.

## Using it

- **Drag across the chart.** The columns show the arrangement's measured energy against your red line. Let go, and it plays from the first week that you touched. A week is one phrase.
- **Click a loop's name** to write its notes, mark its rivals, or save a hook for the peak, which gives it the crown. **New** has three kits of loops and an empty one.
- **Tick "Not before the peak"** on any other hook that should wait too, and its lane gets an hourglass. From the peak week on it's an ordinary loop, which may play and needn't. A variation of the crowned hook, or of a ticked one, starts out ticked. Crowning a ticked hook swaps the two.
- **Click or drag along a lane** to pin its loop into those weeks, or keep it out. See [Marks](#marks).
- **Choose a Swing,** beside Tempo, for a shuffle. See [Swing](#swing).
- **WAV** and **MIDI** download the track, and **Share** copies a link that holds the whole song. The browser keeps one song between visits. Undo goes back 200 changes, and starts afresh after a reload or a change in another tab.
- **A finger** writes on the grid as a mouse does, and a swipe up or down scrolls the page. If the grid is too wide for the screen, drag the strip under it to reach the other bars.
- **A double click or tap on a button** never goes through to the grid, the chart or a lane, even if the button scrolls the page or closes over them. For half a second, they ignore a press where the button was pressed. A press anywhere else counts at once.
- **With a keyboard,** Up and Down on a week's number move its wish. The arrows and Enter write notes on the grid, and Shift with Left or Right sets a note's length.

## Marks

Marks overrule the arranger. Each week of a loop's lane can have one: a **pinned** loop plays in that week, and one that's **kept out** doesn't. The arranger chooses the unmarked loops to follow the line. If marks leave a week with nothing that may play, it's silent, though a fill may still lead out of it.

- **Choose Pin or Keep out** under the lanes. A click on a week gives that mark, or clears it if it's there already. A drag along a lane gives or clears in every week that it crosses, as its first week decides. A finger does the same, and a swipe up or down scrolls. With a keyboard, the arrows move about the lanes and Enter marks, and Space still plays.
- **Keep this week** pins every loop that plays in the playhead's week, and keeps the others out of it. **Clear marks** removes them all. Each of these, and each drag, is one step for Undo, and none starts the song.
- **The old rules come first,** so these marks, and no others, are **set aside**. Such a mark has no effect, but it stays, and counts again as soon as it can. It has a dotted edge and a warning sign, where a pin has a solid edge and a week that's kept out is hatched. The page counts them under the lanes, and gives each one's reason.
  1. A pin on a loop with no notes.
  2. A pin before the peak on a hook that has to wait.
  3. In the peak week, if the crowned hook has notes, a mark that keeps it out, or a pin on its rival.
  4. Of a week's other pins, taken from newest to oldest, each whose rival's pin has already been honored.
- **Marks never move the peak.** No. 1 is as it would be without them, unless they force more energy than that on some week. Then the most that they force on any week is No. 1.
- **Marks stay with their bars** when the line, Bars or Phrase changes. An eight-bar week obeys the marks of its first four bars, and marking or clearing it covers all eight. Marks beyond the song's end do nothing, and come back if it's lengthened.
- **They're saved, and travel in links,** with which pin is newer. A removed loop takes its marks with it. A new loop, a variation and a new kit have none.

The ticket for marks left these open:

- **A drag that clears** passes over the weeks that have the other kind of mark. One that gives replaces any mark, and a pin that it crosses becomes the newest.
- **Thinning out the peak doesn't flatten the song.** The other weeks are held under the level that the peak would have without its marks, so they still follow the line, and may stand above it.
- **Keeping loops out can force energy too,** since a week isn't left silent while any loop may play. It forces that of the smallest loop that's left.
- **Marking a short last week** covers only the bars that the song has, so it leaves alone the marks beyond the end. Those aren't counted as set aside, and "Clear marks" removes them too.

## Swing

Swing makes the second and fourth sixteenth of every beat late.

| Swing | Late by |
|-|-|
| Off | nothing |
| Light | a sixth of a sixteenth |
| Medium | a third of a sixteenth |
| Hard | half of a sixteenth |

- **It moves every note that begins on one of those sixteenths,** in every loop and in the fills. A late note keeps its pitch, its loudness and its length, so it ends late too. A note that begins on the first or third stays as it is.
- **It's the same** in playback, "Hear it alone", the WAV and the MIDI file. The grid and the lanes still show what was written.
- **It never changes the arrangement:** a loop's energy, a week's place, who plays in a week, or where the fills are. With Swing Off, a song sounds exactly as it did before there was swing.
- **Changing it** is one step for Undo, and doesn't start the song. One that's playing carries on, and has the new swing within two sixteenths.
- **It's saved, and travels in links.** Every kit starts with it Off, and so do old saves and links.

A late note is shorter than it was written in two places:

- **At the end of a week.** The ticket for swing asks that a late note keep its length, but no note may be held past the end of its week, where it could play over a rival or outlast the song. That rule comes first. So a late note that was written to last until its week ends still ends there, and loses as much as it's late by. Over any other bar line it keeps its length, as it always does in "Hear it alone", which has no weeks.
- **In the MIDI file, if its own pitch is struck again before it's over.** A key has to come up before it can go down again, so the next note takes it over, on time. In the page's own sound, both are heard in full.

## The rules

The page writes each song out as a *score*, which lists its notes. These rules are proved about the score of every song, whatever its marks and its swing.

Playback, the WAV and the MIDI file all come from that score. That they play its notes, each on time, is only tested. And a note's sound may ring on after the note is over: see [Limits](#limits).

| Rule | What's proved | What's only tested |
|-|-|-|
| The song has exactly the requested bars. | The score has that many, at the song's tempo. The WAV is as long as those bars, to the last whole frame, and its header says so. | The MIDI file's length, and that playing stops at the end, even in a hidden tab or after the browser has suspended the sound. |
| Parts enter and leave only on phrase boundaries. | In each week, a loop either plays every note that comes round, or none. No note is held past the end of its week, even a late one. | |
| A loop plays what was written. | It plays only its own notes, on its own instrument. Each is on its step, apart from swing, and has its length unless the week ends first. In a short last week, a loop may skip its empty first bars. | Which pitch a row stands for, how hard a note is struck, and that none is doubled. |
| Swing makes the second and fourth sixteenths late. | Notes on those steps, in loops and fills, are just as late as the table says, and no others move. A late note keeps its length unless its week ends first. "Hear it alone" has the song's swing, which shortens no note there. | Changing the swing while the song plays. That swing changes no energy, place, lineup or fill. That with Swing Off, three kits' WAVs and MIDI files are byte for byte as they were. |
| Rivals never play together. | No week has notes from two rivals. | |
| The crowned hook is never heard before the peak. | It has no note before the week that's under the line's highest point. Nor has a hook whose notes begin on the same rows and steps, though the same pitches on other rows may play earlier. If the crowned hook has notes, at least one is played in the peak week, however short that is. | |
| A ticked hook is never heard before the peak. | It has no note before that same week, whether or not any hook is crowned. | That from the peak on, its tick doesn't keep it out. |
| Marks are obeyed. | A week obeys the marks of its first four bars, except just those that the four rules under [Marks](#marks) set aside. A pinned loop has a note in that week, and one that's kept out has none. So a loop that's kept out is heard only as the crowned hook at the peak, and a pinned one that may play is missing only if a rival is heard instead. | Which reason is given, and that a mark that's set aside has no effect. |
| The rules leave no holes. | Some loop plays a note in every week, unless each loop has no notes, still has to wait, or is kept out. A single bar may still be empty. | |
| A fill comes before a big jump. | Every measured climb of 18 places or more has a bar of rising noise before it, and a crash after it. Nothing is added anywhere else, and what's added is only drums and noise, written within their bar. | The measurements. The fill's drum roll, which is all of the fill that the MIDI file has. |
| An edit lets nobody in halfway through a week. | The player carries on only if the edited week has the same loops and ends on the same bar. Otherwise it goes back to the start of the week that it's in, and never to another. A loop counts as the same if it keeps its slot, its role and either its name or its notes, so Undo can switch mid-week between two songs whose loops have the same names. | That the page passes each edit to the player, that the playhead follows it, that a restart silences the old notes, and what the page does when an edit takes away the playhead's week. |

These are proved about edits and links. That the page's controls make the right edit is only tested.

- **Changing a loop, removing one or setting a rivalry** leaves the other rivalries, the crown and the ticks as they were, except that a removed hook loses its crown or its tick.
- **A variation** is ticked just when its original is crowned or ticked.
- **Crowning a hook** clears its tick. If it had one, that goes to the hook that had the crown.
- **Marking or clearing a week** changes only that loop's marks in that week's bars. The others keep their order, and count as older.
- **A removed loop's marks go with it.** Changing a loop, making a variation, crowning a hook or setting a rivalry changes no mark.
- **A song that's read from a link** has at most 45 rivalries, 960 notes in each loop, ten ticks and 480 marks. Each tick is on one of its uncrowned hooks, and each mark is on one of its loops.

The proofs don't rule out a panic. Three more rules are checked at run time wherever they aren't proved, as when a song is read from a link or from storage: each note fits its loop's grid, no two loops share a slot, and no two marks share a cell.

All the rest is only tested. That includes how closely the line is followed, that every week is charted to one scale, where No. 1 is, what a drag or "Keep this week" marks, the synthesizer and all that the page shows. So is that the page can read its own links, that older songs and links still open, and that a song with no marks is arranged as it was before there were any.

- **The notes** of drawn songs are compared with a plain model, in rules/model.tests. So are the notes that are read back from their MIDI files, with their swing, where the rules are checked again. No music program has opened one.
- **The marks** of drawn songs are compared with a model that tries every set of loops in every week, in rules/marks.tests.
- **Double clicks and taps** are tried on the page's buttons in windows of several sizes, and a finger's drags are compared with a mouse's, in pointing.tests. Touch is only emulated.
- **The playhead** is tested against a scripted player, since the worker makes no sound in a page test, and against the real one when Bars changes at the end of a week.
- **The real worker** is run by test/built-page.mjs, which listens to one song in Chromium, interrupts its sound as a browser might, and downloads the longest WAV. test/lost-connection.mjs cuts the connection before the first sound, and test/shortened-song.mjs shortens a song just as it ends. Nobody has judged the sound by ear.
- **The speed** of a click in the largest songs, with no marks and with one in every cell, is timed in Chromium by test/largest-song.mjs.

## What the brief left open

- **The peak** is the week under the highest point of the line. If the line climbs to that height twice, it's the later time. The hook enters in that week, and may come back afterward. A flat line peaks in week 1.
- **A loop's energy** is 40 points, plus 10 for each note in an average bar, plus 20 for each octave that its average pitch is above C1. Unless marks force more, No. 1 is the fullest mix that the peak could have without them. If the hook's rivalries make that smaller than any loop that could play before it, No. 1 is the smallest such loop, and the peak is drawn below it.
- **A fill** takes the bar before any measured climb of 18 places or more, and a crash follows it. It's laid over the loops, so no part leaves for it.
- **A song** has 8 to 192 bars, in phrases of 4 or 8. If they don't divide, the last phrase is short.
- **A loop** has 1, 2 or 4 bars, and keeps to the song's scale. A song has up to ten.
- **"Hear it alone"** isn't the song, so it plays a reserved or ticked hook at any time, as does writing one of its notes while nothing is playing.
- **A copy of the reserved hook** waits for the peak too, ticked or not, and has an hourglass. That's any hook whose notes begin on the same rows and steps, whatever its sound, its octave or their lengths. Once a note is added, moved or removed, it's another tune, and may play earlier unless it's ticked. A copy of a ticked hook waits only if it's ticked itself.
- **If every loop with notes has to wait,** the song is silent until the peak, apart from the fill that leads into it.
- **A loop that's edited** carries on in the middle of its week. It counts as the same loop if it keeps its slot, its role, and either its name or its notes. So Undo restarts the week when it brings back another kit.
- **In the MIDI file,** if two chords overlap and share a pitch, the later strikes it again and holds it until both are over.
- **If the browser suspends the sound,** the playhead waits for it.
- **If the sound can't be loaded,** the page says so, and the playhead goes back to where it began. The sound's scripts are fetched when it's first needed, so that takes a connection. Each later press tries again.
- **If the saved song can't be read,** the page opens with the first kit, or with a link's song, and a notice that stays until it's dismissed. The old text stays in the browser's storage, and moves to "song.unread" at the first change, which opening a link is. Until then, each visit has the notice.
- **A week starts again** after a pause, or if an edit changes who plays in it or how long it is, so that nothing enters or leaves halfway through.
- **A song that's shortened while it plays** stops after its new last bar. If the playhead's week is gone, the song plays from the top, unless that last bar was heard less than a beat ago. Then it just stops.

## Limits

- **A note's release and the reverb may ring into the next week,** even over a rival, since the rules are about notes. At 120 beats a minute, a note that ends with its week has between half and all of its level for the next sixteenth, and a tenth or less after a beat.
- **A loop may skip its empty bars in a short last week.** If its first note would come too late, it skips ahead by up to three bars so that it's heard, and may be out of step with the chords.
- **A browser that's killed may lose its latest changes,** up to a minute of them, though the song is saved at every change.
- **A version of the page from before there was swing** can't read today's links, and drops the swing from a saved song. One from before there were marks or ticks drops those too.
- **A long song's weeks are narrow on a phone,** about 7 pixels at 192 bars. Marks there have their edges and hatching but no icons, and are easier to give in eight-bar weeks.
- **A link can replace the only copy of a song.** If it's accepted in a second tab, the first tab changes to that song too, with no notice and no Undo. Once the second tab is closed or reloaded, the old song is gone, unless its own link was kept.
- **Share needs the clipboard.** If the browser refuses it, the page says so, but shows the link nowhere, and there's no other way to keep a song that can be opened again.
- **Shortening a loop drops its later bars without a word.** Lengthening it again repeats the bars that are left, and only Undo brings back what was written.
- **Eight-bar weeks hide the marks of their last four bars.** Those aren't drawn, obeyed or counted as set aside, until Phrase is 4 bars again.
- **A crowned hook that's every loop's rival thins out the whole song,** since No. 1 is then the hook by itself. Each week may have just one loop, and some loops may never play.
- **The WAV fades out over its last 90 ms,** so a note on the song's last sixteenth is quieter there if swing makes it late. With Hard at 120 beats a minute, it loses about a third of its level.
- **Notes aren't spelled for their key.** E major has A♭m where a musician would expect G♯m, and F minor has C♯ for D♭. They sound right.
- **High-contrast mode hides parts of the chart.** With forced colors, the energy columns and the fills vanish, the playhead shows only where it crosses a clip, and the chosen career's name is hard to read.
- **A double click in a drop-down list,** such as Swing's, isn't guarded as one on a button is, since the browser draws that list and keeps the first click to itself. The second may draw on the chart.

## The code

In site/src:

- rules/ has no vars or views. ruling.stet decides which marks are set aside, search.stet proposes a mix for each week, arrangement.stet holds it to the rules, score.stet writes out the notes, and swing.stet says when each begins.
- audio/ is the synthesizer and the two file formats, which are plain functions too.
- views/ draws the page, and the files beside app.stet hold its state.

The page uses Stet's look, icons, menus, dialog, toasts, tooltips, shortcuts, list_keys and undo. It leaves out data_table, since the lanes are a time line and not records to sort, MultiSelect, since a loop's nine possible rivals are quicker to tick than to type, and zoomable, since a drag on the grid has to write and not pan.

To check a change, run `stet prove --thorough`, and then `stet test --thorough --scripts`.
