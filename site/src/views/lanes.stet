// The arrangement, with a lane for each loop and a clip for each week that it plays in.
import icons { Icon }
import ../rules/loops { Loop, steps_per_bar }
import ../rules/story
import ../selection
import ../studio
import ./mark_strip { MarkStrip }

pub view Lanes() {
  <ul class="lanes" aria-label="Loops">
    for part in studio.song.loops { <Lane part={part}/> }
    <Fills/>
  </ul>
}

view Lane(part: Loop) {
  live wait = story.wait_of(studio.song, part)
  live has_rival = studio.song.loops.any(other => studio.song.are_rivals(part.slot, other.slot))

  <li class="lane role-{part.role().name}" class.is-crowned={@wait == :crowned}>
    <button
      class="name plain"
      aria-label="Edit {part.name}"
      aria-pressed={selection.part?.slot == part.slot}
      data-tip={story.terms(studio.song, part)}
      on.click={selection.choose(part.slot)}
    >
      <span>{part.name}</span>
      if @wait == :crowned {
        <Icon name={icons.crown}/>
      } else if @wait is not none {
        <Icon class="waits" name={icons.hourglass}/>
      }
      if @has_rival { <Icon name={icons.swords}/> }
    </button>
    <div class="run"><Clips part={part}/><MarkStrip part={part}/></div>
  </li>
}

view Clips(part: Loop) {
  live is_played = studio.track.sections.any(section => section.mix.has(part.slot))

  // If it's marked, the curve may not be to blame.
  live is_marked = studio.song.marks.any(mark => mark.slot == part.slot)

  <div
    class="clips"
    role="img"
    aria-label="{part.name} plays in {story.appearances(studio.track, part)}"
  >
    for week, section in studio.track.sections key week {
      <div class="cell" style.flex-grow={section.phrase.bars}>
        if section.mix.has(part.slot) { <Clip part={part} bars={section.phrase.bars}/> }
      </div>
    }
    if not part.has_notes() {
      <small>"No notes yet"</small>
    } else if not @is_played and not @is_marked {
      <small>"This curve has no week for it"</small>
    }
  </div>
}

view Clip(part: Loop, bars: Int) {
  <svg
    class="clip"
    viewBox="0 0 {bars * steps_per_bar} {part.role().rows + 1}"
    preserveAspectRatio="none"
    aria-hidden="true"
  >
    <path d={note_dashes(part, bars)}/>
  </svg>
}

// A dash for each note, repeated for as long as the clip lasts.
fn note_dashes(part: Loop, bars: Int) -> Text {
  skipped = part.entry_bar(bars) * steps_per_bar
  var path = ""
  for repeat in 0..bars.ceil_div(part.bars) {
    for note in part.notes {
      step = note.step + repeat * part.steps() - skipped
      path.add("M{step} {part.role().rows - note.row}h{note.length}")
    }
  }

  path
}

view Fills() {
  <li class="lane fills">
    <div class="caption">"Fills before big jumps"</div>
    <div class="clips">
      for week, section in studio.track.sections key week {
        <div class="cell" style.flex-grow={section.phrase.bars}>
          if studio.track.has_fill(week) {
            <div
              class="fill"
              role="img"
              aria-label="A fill ends week {week + 1}"
              style.width="{100.0 / F64(section.phrase.bars)}%"
            ></div>
          }
        </div>
      }
    </div>
  </li>
}
