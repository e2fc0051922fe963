// A loop's marks, which lie over its lane and are given there.
import icons { Icon }
import ../marking
import ../rules/loops { Loop }
import ../rules/marks { MarkKind }
import ../rules/story
import ../studio

pub view MarkStrip(part: Loop) {
  <div
    class="strip"
    on.pointerdown={marking.press(event, part.slot)}
    on.pointermove={marking.move(event)}
    on.pointerup={marking.lift(event, is_kept: true)}
    on.pointercancel={marking.lift(event, is_kept: false)}
  >
    for week, section in studio.track.sections key week {
      kind = studio.song.mark_at(part.slot, week)
      reason = studio.rulings[week].reason_for(part.slot)
      label = story.marking(studio.song, part.slot, week, kind, reason)
      <div
        id="mark-{part.slot}-{week}"
        class="spot"
        class.pinned={kind == :pinned}
        class.kept-out={kind == :kept_out}
        class.set-aside={reason is not none}
        style.flex-grow={section.phrase.bars}
        data-tip={if kind is none { none } else { some(label) }}
      >
        if kind is some(given) { <MarkIcon kind={given}/> }
        if reason is not none { <Icon class="warns" name={icons.triangle_alert}/> }
      </div>
    }
  </div>
}

pub view MarkIcon(kind: MarkKind) {
  <Icon class="kind" name={if kind == :pinned { icons.pin } else { icons.ban }}/>
}
