// Everything about a loop besides its notes.
import icons { Icon }
import ../rules/instruments { Instrument }
import ../rules/loops { Loop, Slot, to_name }
import ../selection
import ../studio

pub view Inspector(part: Loop) {
  <div class="inspector">
    <Sound part={part}/>
    <Rivals part={part}/>
    if part.role() == :hook { <Waiting slot={part.slot}/> }
    <div class="row actions">
      <button
        class="small"
        data-tip="Copy this loop, as a rival of the original"
        disabled={studio.song.free_slot() is none}
        on.click={selection.add_variation(part)}
      >
        <Icon name={icons.copy_plus}/>
        "Make a variation"
      </button>
      <button class="small ghost" on.click={remove(part.slot, event)}>
        <Icon name={icons.trash_2}/>
        "Remove"
      </button>
    </div>
  </div>
}

view Sound(part: Loop) {
  <div class="fields">
    <label class="name">
      <span class="caption">"Name"</span>
      <input
        id="name"
        maxlength="40"
        value={part.name}
        on.change={update(Loop { ..part, name: to_name(value) else part.name })}
      />
    </label>
    <label>
      <span class="caption">"Length"</span>
      <select value={part.bars} on.change={update(part.resized(value))}>
        for bars in [1, 2, 4] {
          <option value={bars}>{bars.with_noun("bar", "bars")}</option>
        }
      </select>
    </label>
    if part.role() != :drums {
      <label class="name">
        <span class="caption">"Sound"</span>
        <select value={part.instrument} on.change={update(Loop { ..part, instrument: value })}>
          for instrument in Instrument.all.filter(it => it.role == part.role()) {
            <option value={instrument.name}>{instrument.label}</option>
          }
        </select>
      </label>
      <label>
        <span class="caption">"Octave"</span>
        <select value={part.octave} on.change={update(Loop { ..part, octave: value })}>
          <option value="1">"High"</option>
          <option value="0">"Middle"</option>
          <option value="-1">"Low"</option>
        </select>
      </label>
    }
  </div>
}

view Rivals(part: Loop) {
  others = studio.song.loops.filter(other => other.slot != part.slot)

  if others.is_empty() { return }
  <fieldset>
    <legend class="caption"><Icon name={icons.swords}/>" Rivals, which it never plays with"</legend>
    for other in others {
      <label class="chip role-{other.role().name}">
        <input
          type="checkbox"
          checked={studio.song.are_rivals(part.slot, other.slot)}
          on.change={studio.change(song => song.set_rivals(part.slot, other.slot, checked))}
        />
        {other.name}
      </label>
    }
  </fieldset>
}

view Waiting(slot: Slot) {
  <div class="waiting">
    <label class="chip is-crowned">
      <input
        type="checkbox"
        checked={studio.song.crowned == slot}
        on.change={set_crowned(slot, checked)}
      />
      <Icon name={icons.crown}/>
      "Save this hook for the peak"
    </label>
    if studio.song.crowned != slot {
      <label class="chip">
        <input
          type="checkbox"
          checked={studio.song.ticked.has(slot)}
          on.change={studio.change(song => song.set_ticked(slot, checked))}
        />
        <Icon name={icons.hourglass}/>
        "Not before the peak"
      </label>
    }
  </div>
}

fn update(part: Loop) { studio.change(song => song.put(part)) }

fn set_crowned(slot: Slot, is_crowned: Bool) {
  studio.change(song => if is_crowned { song.crown(slot) } else { song.crowned = none })
}

// Each further click would remove the loop that has just taken this one's place. double_clicks.stet
// lets every press on a button through. Stet drops the second click, but a third or a fourth only
// for half a second, so this ignores the whole run.
fn remove(slot: Slot, click: PointerEvent) {
  if click.click_count < 2 { studio.change(song => song.remove(slot)) }
}
