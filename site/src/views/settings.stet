// The song's title, length, tempo, swing and key.
import widgets/toasts
import ../rules/harmony { PitchClass, Scale, note_names }
import ../rules/loops { to_name }
import ../rules/song { PhraseBars, max_bars, max_tempo, min_bars, min_tempo }
import ../rules/swing { Swing }
import ../studio

pub view Settings() {
  <div class="fields">
    <label class="title">
      <span class="caption">"Title"</span>
      <input
        id="title"
        maxlength="40"
        value={studio.song.title}
        on.change={studio.change(song => song.title = to_name(value) else song.title)}
      />
    </label>
    <NumberField
      label="Bars"
      number={studio.song.bars}
      least={min_bars}
      most={max_bars}
      on.choose={studio.change(song => song.bars = value)}
    />
    <NumberField
      label="Tempo"
      number={studio.song.tempo}
      least={min_tempo}
      most={max_tempo}
      on.choose={studio.change(song => song.tempo = value)}
    />
    <label>
      <span class="caption">"Swing"</span>
      <select value={studio.song.swing} on.change={studio.change(song => song.swing = value)}>
        for swing in Swing.all { <option value={swing.name}>{swing.label}</option> }
      </select>
    </label>
    <label>
      <span class="caption">"Phrase"</span>
      <select
        value={studio.song.phrase_bars}
        on.change={studio.change(song => song.phrase_bars = value)}
      >
        for bars in [4, 8] { <option value={bars}>"{bars} bars"</option> }
      </select>
    </label>
    <label>
      <span class="caption">"Key"</span>
      <select
        value={studio.song.home_key.tonic}
        on.change={studio.change(song => song.home_key.tonic = value)}
      >
        for tonic, name in note_names key tonic { <option value={tonic}>{name}</option> }
      </select>
    </label>
    <label>
      <span class="caption">"Scale"</span>
      <select
        value={studio.song.home_key.scale}
        on.change={studio.change(song => song.home_key.scale = value)}
      >
        for scale in Scale.all { <option value={scale.name}>{scale.name}</option> }
      </select>
    </label>
  </div>
}

view NumberField(label: Str, number: Int, least: Int, most: Int, on.choose: Int) {
  fn read_typed(typed: Str) {
    if typed.trim().to_int() is some(chosen) and least <= chosen <= most {
      return on.choose(chosen)
    }

    toasts.show("{label} must be a whole number from {least} to {most}, so it's still {number}.")
  }

  <label class="count">
    <span class="caption">{label}</span>
    <input
      id="count-{label}"
      type="number"
      min={least}
      max={most}
      value="{number}"
      on.change={read_typed(value)}
    />
  </label>
}
