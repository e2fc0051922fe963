// The ruler under the chart. Its buttons are also how the curve is drawn from the keyboard.
import widgets/list_keys
import ../rules/curve { chart_position }
import ../rules/phrases
import ../studio
import ../transport

const places_per_nudge = 5

pub view Weeks() {
  <div class="ruler" role="group" aria-label="Weeks. The up and down arrows move a week's wish.">
    for week, section in studio.track.sections key week {
      <button
        id="week-{week}"
        class="plain"
        style.flex-grow={section.phrase.bars}
        aria-label="Play from week {week + 1}"
        aria-current={week == transport.week}
        data-tip="Play from bar {section.phrase.start + 1}. You wished for No. {chart_position(section.phrase.wish)}."
        data-tip-keys="↑ ↓"
        data-tip-side="bottom"
        on.click={transport.play_from(week)}
        on.keydown={press(event, week)}
      >
        <span>"{week + 1}"</span>
      </button>
    }
  </div>
}

fn press(event: KeyEvent, week: Size) {
  match event.key {
    "ArrowUp" => nudge(week, places_per_nudge)
    "ArrowDown" => nudge(week, -places_per_nudge)
    else => {
      move = list_keys.move_for(event.key, :row) else return
      next =
        list_keys.item_after(move, week, studio.track.sections.size, :stop, _ => true) else return
      Window.focus("week-{next}")
    }
  }

  event.prevent_default()
}

fn nudge(week: Size, places: Int) {
  (first, end) = phrases.points_over(studio.song, week)
  studio.change(song => song.curve.nudge(first, end, places))
  transport.play_from(week)
}
