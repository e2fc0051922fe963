// Where one loop is written, and where its measurements are shown.
import icons { Icon }
import ../rules/energy { measure }
import ../rules/guide
import ../rules/harmony { pitch_name }
import ../rules/loops { Loop }
import ../studio
import ../transport
import ./grid { Grid }
import ./inspector { Inspector }

table NoteLength | label: Str | steps: Size {
  sixteenth      | "1/16"     | 1
  eighth         | "1/8"      | 2
  quarter        | "1/4"      | 4
  half           | "1/2"      | 8
  whole          | "1 bar"    | 16
}

pub view Editor(part: Loop) {
  var note_length = if part.role() == :chords { NoteLength.whole } else { NoteLength.eighth }

  <div class="editor role-{part.role().name}" class.is-crowned={studio.song.crowned == part.slot}>
    <header>
      <h2>{part.name}</h2>
      <button class="small" on.click={transport.solo_or_stop(part)}>
        if transport.solo == part.slot {
          <Icon name={icons.square}/>
          "Stop"
        } else {
          <Icon name={icons.headphones}/>
          "Hear it alone"
        }
      </button>
      <Measurements part={part}/>
    </header>
    <div class="writing">
      <Grid part={part} note_length={@note_length.steps}/>
      <footer>
        if part.role() == :drums {
          <p>
            "Click to add a hit, or drag along a row for several. Click one again to remove it."
          </p>
        } else {
          <p>
            "Click to add a note, or drag to set its length. Click one again to remove it."
            <br/>
            "With keys, Enter adds one, and Shift with ← or → sets its length."
            if not guide.chord_tones(studio.song, part).is_empty() {
              <br/>
              "The green notes go with your chords."
            }
          </p>
          <div class="segmented" role="group" aria-label="Length of a new note">
            for length in NoteLength.all {
              <button
                class="small"
                aria-pressed={length == @note_length}
                on.click={@note_length = length}
              >
                {length.label}
              </button>
            }
          </div>
        }
      </footer>
    </div>
    <Inspector part={part}/>
  </div>
}

view Measurements(part: Loop) {
  live measured = measure(part, studio.song.home_key)

  <dl>
    <div><dt class="caption">"Density"</dt><dd>"{tenths(@measured.density)} notes a bar"</dd></div>
    <div>
      <dt class="caption">"Register"</dt>
      <dd>
        if part.has_notes() { "around {pitch_name(@measured.register)}" } else { "none" }
      </dd>
    </div>
    <div><dt class="caption">"Energy"</dt><dd>"{@measured.energy} points"</dd></div>
  </dl>
}

fn tenths(number: Int) -> Text { "{number / 10}.{number % 10}" }
