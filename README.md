# Draw a Hit's Career

This page is for someone who has a few good loops and no song. You draw the song's excitement as a climb up the weekly chart. The page arranges your loops into a whole track that follows your line, and plays it. It synthesizes all of its own sound, and has no server.

## Running it

The page is written in Stet. Run `stet run --watch`, and open the address that it prints. If you host the page, the sound needs https.

To check a change, run `stet prove --thorough`, and then `stet test --thorough --scripts`.

## A first song

The page opens with a song of eight loops, "Midnight Request Line". On the chart, the red line is your wish, and each column shows the energy that was measured in one week. Under the chart, each loop has a lane that shows when it plays.

1. Read the summary above the chart. It begins "Starts at No. 81 and peaks at No. 1 in week 12 of 16."
2. Click the number 12 under the chart. The song plays from there, under the headline "Week 12: up 46 to No. 1". This is the peak, and so the first week for Big chorus, the hook with the crown.
3. Click **Slow burner**, which draws a ready-made line. The song plays from the top, and the summary now begins "Starts at No. 94 and peaks at No. 1 in week 14 of 16." Big chorus has moved with the peak.
4. Find Heartbeat in the editor under the lanes, and click the first cell of its Tom row. Its energy goes from 135 points to 140, and the song is arranged again.
5. Click the first week of Big chorus's lane, to pin it there. The page says "1 mark is set aside", since that hook has to wait for the peak.
6. Click **WAV** to download the track, which lasts 2:08.

To make the song your own, drag across the chart to draw a line, and click a loop's name to edit it. **New** has three kits of loops and an empty one.

## The rules

### Songs and loops

- A song has 8 to 192 bars, at 60 to 180 beats a minute. The track has exactly the bars that you ask for.
- The bars are cut into phrases of 4 or 8, and each phrase is a **week** on the chart. If the bars don't divide evenly, the last week is short.
- A song has up to ten **loops**, each of which is drums, bass, chords or a hook. A loop has 1, 2 or 4 bars, and keeps to the song's scale.
- A loop enters and leaves only between weeks, and no note is held past the end of its week.
- Loops that you make **rivals** never play in the same week.

### Energy, the peak and fills

- A loop's **energy** is 40 points, plus 10 for each note in an average bar, plus 20 for each octave that its average pitch is above C1. A loop with no notes has none. A week has the energy of all the loops that play in it.
- The **peak** is the week under the line's highest point. If the line climbs to that height twice, the peak is the later time. A flat line peaks in week 1.
- **No. 1** is the energy of the fullest mix that the peak could have without marks, and every week is charted to that scale. If the crowned hook's rivalries make that mix smaller than any loop that could play before it, No. 1 is the smallest such loop, and the peak is drawn below it. [Marks](#marks) can raise No. 1 too.
- The arranger chooses each week's loops to follow the line. It leaves a week silent only if every loop has no notes, has to wait, or is kept out.
- A **fill** takes the bar before any measured climb of 18 places or more, and a crash follows it. It's laid over the loops, so none of them leaves for it, and it may lead out of a silent week.

### Hooks that wait

- "Save this hook for the peak" gives a hook the **crown**. That hook is never heard before the peak. It enters in the peak week if it has any notes, and may come back afterward.
- Any other hook can be **ticked** "Not before the peak", and its lane then has an hourglass. It waits whether or not any hook is crowned. From the peak week on it's an ordinary loop, which may play and needn't.
- A copy of the crowned hook waits too, ticked or not, and has an hourglass. A copy is any hook whose notes begin on the same rows and steps, whatever its sound, its octave or their lengths. Once a note is added, moved or removed, it's another tune, and may play earlier unless it's ticked. A copy of a ticked hook waits only if it's ticked itself.
- A variation starts out ticked just when its original is crowned or ticked.
- Crowning a ticked hook swaps the two, so its tick goes to the hook that had the crown.
- A removed hook loses its crown or its tick.

### Marks

Marks overrule the arranger. Each week of a loop's lane can have one. A **pinned** loop plays in that week, and one that's **kept out** doesn't. The arranger chooses the unmarked loops around them.

- Choose **Pin** or **Keep out** under the lanes. A click on a week gives that mark, or clears it if it's there already.
- A drag along a lane gives or clears the mark in every week that it crosses, as its first week decides. A drag that gives replaces any mark, and a pin that it crosses becomes the newest. A drag that clears passes over the other kind of mark.
- **Keep this week** pins every loop that plays in the playhead's week, and keeps the others out of it. **Clear marks** removes every mark.
- Each of those buttons, and each click or drag, is one step for Undo, and none of them starts the song.
- A removed loop takes its marks with it. A new loop, a variation and a new kit have none.

These marks, and no others, are **set aside**:

1. A pin is set aside if its loop has no notes.
2. A pin before the peak is set aside if its hook has to wait.
3. If the crowned hook has notes, a mark that keeps it out of the peak week is set aside, and so is a pin on its rival in that week.
4. A week's other pins are taken from newest to oldest, and each is set aside if its rival's pin has already been honored.

A mark that's set aside has no effect, but it stays, and counts again as soon as it can. It has a dotted edge and a warning sign, where a pin has a solid edge and a week that's kept out is hatched. The page counts such marks under the lanes, and gives the reason for each.

Marks never move the peak. No. 1 is as it would be without them, unless they force more energy than that on some week, and then it's the most that they force on any week. Keeping loops out can force energy too, namely that of the smallest loop that's left. If marks thin out the peak, the other weeks are held under the level that it would have without them. So they still follow the line, and may stand above the peak.

Marks stay with their bars when the line, Bars or Phrase changes. An eight-bar week obeys the marks of its first four bars, and marking or clearing it covers all eight. Marking a short last week covers only the bars that the song has. Marks beyond the song's end do nothing and aren't counted as set aside. They come back if the song is lengthened, unless Clear marks has removed them.

### Swing

Swing makes the second and fourth sixteenth of every beat late. Every kit starts with it Off.

| Swing | Late by |
|-|-|
| Off | nothing |
| Light | a sixth of a sixteenth |
| Medium | a third of a sixteenth |
| Hard | half of a sixteenth |

- It moves every note that begins on one of those sixteenths, in the loops and in the fills, and no other note. A late note keeps its pitch, its loudness and its length, so it ends late too.
- A late note that was written to last until its week ends still ends there, so it loses as much as it's late by. Otherwise it could play over a rival or outlast the song. It keeps its length over any other bar line, and always in "Hear it alone", which has no weeks.
- The swing is the same in playback, "Hear it alone", the WAV and the MIDI file. The grid and the lanes still show what was written.
- Swing never changes a loop's energy, a week's place, who plays in a week, or where the fills are.
- Changing it is one step for Undo, and doesn't start the song. A song that's playing carries on, and has the new swing within two sixteenths.

### Playing

- When you finish drawing on the chart, the song plays from the first week that you touched. It stops after its last bar, and the playhead goes back to the top.
- After a pause, the week starts again. It also does if an edit changes who plays in it or how long it is, so that nothing enters or leaves halfway through.
- A loop that's edited carries on in the middle of its week. It counts as the same loop if it keeps its slot (its number within the song), its role, and either its name or its notes. So Undo restarts the week when it brings back another kit.
- A song that's shortened while it plays stops after its new last bar. If the playhead's week is gone, the song plays from the top, unless that last bar was heard less than a beat ago. Then it just stops.
- "Hear it alone" isn't the song, so it plays a crowned or ticked hook at any time. So does writing one of that hook's notes while nothing is playing.
- If the browser suspends the sound, the playhead waits for it.
- If the sound can't be loaded, the page says so, and the playhead goes back to where it began. Each later press tries again.
- If the browser has no Web Audio, the page says so, and the playhead goes through the song in silence.

### Saving, links and files

- The browser keeps one song between visits, which is saved at every change. **Share** copies a link that holds the whole song. Both have its swing and its marks, and which pin is newer.
- Songs and links from older versions of the page still open. Those from before there was swing have it Off, and so sound exactly as they did.
- Undo goes back 200 changes. It starts afresh after a reload, or after a change in another tab.
- If the saved song can't be read, the page opens with the first kit, or with a link's song, and shows a notice until that's dismissed. The old text stays in the browser's storage, and moves to "song.unread" at the first change, which opening a link is. Until then, each visit has the notice.
- **WAV** and **MIDI** download the track.
- In the MIDI file, a key has to come up before it can go down again. So if a pitch is struck while it's still held, the later note takes the key over on time, and holds it until both are over. That happens when two chords overlap, or when a late note runs into the next one. In the page's own sound, both notes are heard in full.

### Mouse, finger and keyboard

- With a mouse, only the main button drags. Escape calls a drag off.
- A finger draws, marks and writes notes as a mouse does. On the lanes and the grid, a swipe up or down scrolls the page. If the grid is too wide for the screen, drag the strip under it to reach the other bars.
- A double click or tap on a button never goes through to the grid, the chart or a lane, even if the button scrolls the page or closes over them. For half a second, they ignore a press where the button was pressed. A press anywhere else counts at once.
- Up and Down on a week's number move its wish.
- On the grid, the arrows and Enter write notes, and Shift with Left or Right sets a note's length.
- On the lanes, the arrows move about, Enter marks, and Space still plays.

## What's proved and what's only tested

The page writes each song out as a **score**, which lists its notes. These rules are proved about the score of every song, whatever its marks and its swing. Playback and both files come from that score, but that they play its notes, each on time, is only tested.

| Subject | What's proved | What's only tested |
|-|-|-|
| Length | The score has the requested bars and tempo. The WAV is that long, to the last whole frame, and its header says so. | The MIDI file is that long, and playing stops at the end, even in a hidden tab or after the sound was suspended. |
| Weeks | In each week, a loop plays either every note that comes round or none. No note outlasts its week, even a late one. | |
| Notes | A loop plays only its own notes, on its own instrument. Each is on its step, apart from swing and the bars that a short last week skips, and has its length unless the week ends first. | Each note has the right pitch and loudness, and none is doubled. |
| Swing | Notes are just as late as the table says, and only the end of a week shortens them. "Hear it alone" has the song's swing, which shortens no note there. | The swing can change during playback, and never changes the arrangement. With it Off, three kits' files are byte for byte as they were. |
| Rivals | No week has notes from two rivals. | |
| Hooks | The crowned hook, its copies and the ticked hooks have no note before the peak. If the crowned hook has notes, one is played in the peak week, however short that is. | From the peak on, a tick keeps no hook out. |
| Marks | A week's notes obey its marks, except just those that the four rules set aside. So a loop that's kept out is heard only as the crowned hook at the peak, and a pinned one that may play is missing only if a rival is heard instead. | A mark that's set aside has no effect, and the right reason is given. |
| Silence | A week has a note if any loop may play in it and isn't kept out. A single bar may still be empty. | |
| Fills | Every big climb has a bar of rising noise before it, and a crash after it. Nothing is added anywhere else, and what's added is only drums and noise, within their bar. | The climbs are measured rightly, and the fill has its drum roll, which is all of it that the MIDI file has. |
| Edits during playback | The player carries on only if the edited week has the same loops and ends on the same bar. Otherwise it goes back to the start of the week that it's in, and never to another. | The page passes on each edit, the playhead follows, a restart silences the old notes, and a song that loses the playhead's week ends or plays from the top. |

These are proved about edits and links. That the page's controls make the right edit is only tested.

- Changing a loop, removing one or setting a rivalry leaves the other rivalries, the crown and the ticks as they were, apart from the removed loop's own.
- Making a variation and crowning a hook move the ticks just as [Hooks that wait](#hooks-that-wait) says.
- Marking or clearing a week changes only that loop's marks in that week's bars. The others keep their order, and count as older.
- Removing a loop removes just its marks. Changing a loop, making a variation, crowning a hook or setting a rivalry changes no mark.
- A song that's read from a link has at most 45 rivalries, 960 notes in each loop, ten ticks and 480 marks. Each tick is on one of its uncrowned hooks, and each mark is on one of its loops.

The proofs don't rule out a panic. Three more rules are checked at run time wherever they aren't proved, as when a song is read from a link or from storage. Each note fits its loop's grid, no two loops share a slot, and no two marks share a cell.

All the rest is only tested. That includes how closely the line is followed, that every week is charted to one scale, where No. 1 is, what a drag or "Keep this week" marks, the synthesizer and all that the page shows. It also includes that the page reads its own links and older ones, that older saved songs open, and that a song with no marks is arranged as it was before there were any.

- The notes of generated songs are compared with a plain model, in rules/model.tests. So are the notes that are read back from their MIDI files, where the rules are checked again.
- The marks of generated songs are compared with a model that tries every set of loops in every week, in rules/marks.tests.
- Double clicks and taps are tried on the page's buttons in windows of several sizes, and a finger's drags are compared with a mouse's.
- The worker makes no sound in a page test, so there the playhead follows a scripted player, or a real one that the test runs. The scripts in test/ run the worker itself.

## Limits

### What hasn't been tried

- Stet's pages are experimental, and this one has been tried only in Chromium. Touch has only been emulated.
- Nobody has judged the sound by ear, and no music program has opened a MIDI file.

### The music

- A note's release and the reverb may ring into the next week, even over a rival, since the rules are about notes. At 120 beats a minute, a note that ends with its week has between half and all of its level for the next sixteenth, and a tenth or less after a beat.
- A loop may skip its empty bars in a short last week. If its first note would come too late, it skips ahead by up to three bars so that it's heard, and may be out of step with the chords.
- The crowned hook's pitches may be heard before the peak, if another hook has them on other rows. Setting the crowned hook's Octave to High, and writing it seven rows up in a Middle hook, gives it away.
- A crowned hook that's every loop's rival thins out the whole song, since No. 1 is then the hook by itself. Each week may have just one loop, and some loops may never play.
- Swing clips a short note at the end of a week. With Hard, a stab on the week's last sixteenth is half as long as it is in the other bars.
- The WAV fades out over its last 90 ms, so a note on the song's last sixteenth is quieter there if swing makes it late. With Hard at 120 beats a minute, it loses about a third of its level.
- Undo can switch between two songs in the middle of a week, if their loops have the same names. That's so of any two that began as Empty loops and weren't renamed.

### Loading and speed

- The sound's scripts are fetched when it's first needed, so the first sound takes a connection.
- The largest songs can make the sound drop out. When it was measured, ten busy loops at 192 bars lost about 40 ms at each edit, and with all 9,600 cells filled, a quarter of the sound was lost.
- A long WAV is slow to make. Ten busy loops at No. 1 for 192 bars took 89 seconds.

### Keeping a song

- A browser that's killed may lose its latest changes, up to a minute of them.
- A link can replace the only copy of a song. If it's accepted in a second tab, the first tab changes to that song too, with no notice and no Undo. Once the second tab is closed or reloaded, the old song is gone, unless its own link was kept.
- A link that's cut short is refused, but one with a character changed may open as a slightly different song.
- Share needs the clipboard. If the browser refuses it, the page says so, but shows the link nowhere, and there's no other way to keep a song that can be opened again.
- Shortening a loop drops its later bars without a word. Lengthening it again repeats the bars that are left, and only Undo brings back what was written.
- A version of the page from before there was swing can't read today's links, and drops the swing from a saved song. One from before there were marks or ticks drops those too.

### The screen

- Eight-bar weeks hide the marks of their last four bars. Those aren't drawn, obeyed or counted as set aside until Phrase is 4 bars again.
- A long song's weeks are narrow on a phone, about 7 pixels at 192 bars. Marks there have their edges and hatching but no icons, and are easier to give in eight-bar weeks.
- Notes aren't spelled for their key, though they sound right. E major has A♭m where a musician would expect G♯m, and F minor has C♯ for D♭.
- High-contrast mode hides parts of the chart. With forced colors, the energy columns and the fills vanish, the playhead shows only where it crosses a clip, and the chosen career's name is hard to read.
- A button that stays under the pointer takes both halves of a double click, so "+ Drums" may add two loops.
- A double click in a drop-down list, such as Swing's, isn't guarded as one on a button is, since the browser draws that list and keeps the first click to itself. The second click may draw on the chart.

## The code

The code is in site/src. A file's tests are beside it, in a file that ends in .tests. In the code, a `part` is a loop, a `week` counts from 0, and a `mix` is the set of loops that play in a week.

**rules/** has plain functions, with no vars or views. A song becomes a score in this order:

| Files | What they do |
|-|-|
| song, loops, curve, marks, swing, harmony, instruments | These describe what someone enters, and make the edits to it. |
| phrases | It cuts the song into weeks, and finds each week's wish and the peak. |
| mixes | It says who may play in a week, and which loops may play together. |
| ruling | It decides which marks are obeyed and which are set aside. |
| energy, meter | These measure each loop, and put a mix on the chart's scale. |
| search, arrangement | The first proposes a mix for each week, and the second holds it to the rules. |
| score, strikes, transitions | These write out the notes: the whole score, each bar of it, and the fills. |
| promises | It has a claim for each of SPEC.md's rules, and for obeying marks. |

Beside those, timing says how long a swung note is held, and restarts says whether an edit starts the week again. story writes the page's sentences, guide finds the notes that go with the chords, and link packs a song into a link. kits, careers and notation have the ready-made songs and lines.

**audio/** has plain functions too. player plays a score with voice, patches and reverb, and wav and midi write the two files.

**views/** draws the page, with each style sheet beside its view. app.stet puts the views together, and the files beside it hold the page's state:

| Files | What they do |
|-|-|
| studio, selection | These keep the song, with its draft and its Undo, and the loop that's open. |
| transport, speaker | The first keeps the playhead and ends the song, and the second runs the player in a worker. |
| drags, marking, double_clicks, commands | These handle what all drags share, giving marks, stray second clicks, and keys. |
| sharing, downloads | These open links and kits, copy the link, and download the files. |

The page tests share pages.tests and gestures.tests, and the songs in rules/samples.tests. golden/ has songs, links and arrangements that older versions wrote, and the project's saved/ and proofs/ are written by Stet.

The scripts in the project's **test/** drive the built page in Chromium, through chromium.mjs:

| Script | What it does |
|-|-|
| built-page.mjs | It listens to a song, interrupts the sound as a browser might, and downloads the longest WAV. |
| lost-connection.mjs, no-web-audio.mjs | These play when the sound can't be loaded, and when the browser can't make it. |
| shortened-song.mjs | It shortens a song just as that ends. |
| mouse.mjs | It drags with the other mouse buttons, and clicks Remove several times in a run. |
| largest-song.mjs | It times a click in the largest songs, with no marks and with one in every cell. |

The page uses Stet's look, icons, menus, dialog, toasts, tooltips, shortcuts, list_keys and undo. It leaves out three other parts. The lanes are a time line and not records to sort, so they don't use data_table. A loop's nine possible rivals are quicker to tick than to type, so they don't use MultiSelect. A drag on the grid has to write and not pan, so it doesn't use zoomable.
