// The controls for marks, under the lanes.
import icons { Icon }
import ../marking
import ../rules/marks { MarkKind }
import ../rules/story
import ../studio
import ../transport
import ./mark_strip { MarkIcon }

pub view MarkTools() {
  <div class="mark-tools" role="group" aria-label="Marks">
    <p class="caption">"Overrule the arranger"</p>
    <div class="segmented" role="group" aria-label="The mark that a click gives">
      for kind in MarkKind.all {
        <button class="small" aria-pressed={kind == marking.kind} on.click={marking.choose(kind)}>
          <MarkIcon kind={kind}/>
          if kind == :pinned { "Pin" } else { "Keep out" }
        </button>
      }
    </div>
    <button
      class="small"
      data-tip="Pin what plays in week {transport.week + 1}, where the playhead is, and keep the rest out"
      on.click={marking.keep_this_week()}
    >
      <Icon name={icons.lock}/>
      "Keep this week"
    </button>
    <button class="small" disabled={studio.song.marks.is_empty()} on.click={marking.clear_all()}>
      <Icon name={icons.eraser}/>
      "Clear marks"
    </button>
    <p class="muted hint">
      "Click or drag along a lane to mark its weeks, and again to clear them."
    </p>
  </div>
  <SetAside/>
}

// A tip is no use to a finger, so the reasons are written out here too.
view SetAside() {
  live count = studio.rulings.sum(ruling => ruling.set_aside.size)

  <div class="asides">
    <p id="set-aside" role="status">
      if @count > 0 {
        <Icon name={icons.triangle_alert}/>
        "{@count.with_noun("mark is", "marks are")} set aside"
      } else if not studio.song.marks.is_empty() {
        "No marks are set aside"
      }
    </p>
    if @count > 0 {
      <ul id="reasons" tabindex="0" aria-labelledby="set-aside">
        for week, ruling in studio.rulings key week {
          for it in ruling.set_aside key it.mark.slot {
            <li>{story.marking(studio.song, it.mark.slot, week, it.mark.kind, it.reason)}</li>
          }
        }
      </ul>
    }
  </div>
}
