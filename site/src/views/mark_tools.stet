// The controls for marks, under the lanes.
import ../marking
import ../rules/marks { MarkKind }
import ./mark_strip { MarkIcon }

pub view MarkTools() {
  <div class="mark-tools" role="group" aria-label="Marks">
    <p class="caption">"Overrule the arranger"</p>
    <div class="segmented" role="group" aria-label="The mark that a click gives">
      for kind in MarkKind.all {
        <button class="small" aria-pressed={kind == marking.kind} on.click={marking.choose(kind)}>
          <MarkIcon kind={kind}/>
          if kind == :pinned { "Pin" } else { "Keep out" }
        </button>
      }
    </div>
    <p class="muted hint">"Click or drag along a lane to mark its weeks, and again to clear them."</p>
  </div>
}
