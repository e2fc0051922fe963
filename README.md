# Draw a Hit's Career

Draw a song's excitement as a climb up the weekly chart, and the page arranges your loops into a whole track and plays it. It synthesizes all of its own sound, and has no server.

It's written in Stet, whose pages are experimental, and has been tried only in Chromium. To run it, use `stet run --watch`, and open the address that it prints. If you host it, the sound needs https.

## Using it

- **Drag across the chart.** The columns show the arrangement's measured energy against your red line. Let go, and it plays from the first week that you touched. A week is one phrase.
- **Click a loop's name** to write its notes, mark its rivals, or save a hook for the peak. **New** has three kits of loops and an empty one.
- **WAV** and **MIDI** download the track, and **Share** copies a link that holds the whole song. The browser keeps one song between visits.
- **With a keyboard,** Up and Down on a week's number move its wish. The arrows and Enter write notes on the grid.

## The rules

These are proved for every song, about the arrangement and the score that's written from it. Playback, the WAV and the MIDI file all come from that score.

| Rule | What's proved | What's only tested |
|-|-|-|
| The song has exactly the requested bars. | The sections run without a gap to the last bar, and the score has that many. | The length of the files. |
| Parts enter and leave only on phrase boundaries. | Each section starts on a boundary and has one set of loops. Only their notes are in it, and none is held past its end. | That a loop in a section plays all of its notes there. |
| Rivals never play together. | No phrase has notes from two rivals. | |
| The reserved hook is never heard before the peak. | It has no note before the phrase that's under the curve's highest point. If it has notes, it's in that phrase's section. | That rewriting it changes no earlier sample of the WAV. |
| The rules leave no holes. | If any loop but the reserved one has notes, every section has a loop with notes. | |

The proofs are about calls that return, so they don't rule out a panic. The measurements, how closely the curve is followed, the fills, the synthesizer, the files, the links and all that the page shows are only tested. A page test can't run the worker that feeds the speakers, so that was checked by hand, by measuring its output in Chromium. Nobody has judged the sound by ear.

## What the brief left open

- **The peak** is the week under the highest point of the line. If the line climbs to that height twice, it's the later time. The hook enters at the start of that week, and may come back afterward. A flat line peaks in week 1.
- **A loop's energy** is 40 points, plus 10 for each note in an average bar, plus 20 for each octave that its average pitch is above C1. No. 1 is the fullest mix that the peak can have.
- **A fill** takes the bar before any measured climb of 18 places or more, and a crash follows it. It's laid over the loops, so no part leaves for it.
- **A song** has 8 to 192 bars, in phrases of 4 or 8. If they don't divide, the last phrase is short. A loop whose first note would come too late for it skips the empty bars that it begins with, so that it's still heard.
- **A loop** has 1, 2 or 4 bars, and keeps to the song's scale. A song has up to ten.
- **The rules are about notes.** A note's release and the reverb can ring briefly into the next week. "Hear it alone" isn't the song, so it plays the reserved hook at any time.
- **In the MIDI file,** if two chords overlap and share a pitch, the later strikes it again and holds it until both are over.
- **A week starts again** after a pause, or if an edit changes who plays in it or how long it is, so that nothing enters or leaves halfway through.

## The code

In site/src:

- rules/ has no vars or views. search.stet proposes a mix for each week, arrangement.stet holds it to the rules, and score.stet writes out the notes.
- audio/ is the synthesizer and the two file formats, which are plain functions too.
- views/ draws the page, and the files beside app.stet hold its state.

The page uses Stet's look, icons, menus, dialog, toasts, tooltips, shortcuts, list_keys and undo. It leaves out data_table, since the lanes are a time line and not records to sort, and MultiSelect, since a loop's nine possible rivals are quicker to tick than to type.

To check a change, run `stet prove --thorough`, and then `stet test --thorough --scripts`.
