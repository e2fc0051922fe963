// The chart, where the energy that was measured stands against the curve that was wished for.
import ../drags { Grip }
import ../rules/arrangement { Section }
import ../rules/curve { Curve, Point, Spot, chart_position, points, top_level }
import ../rules/energy { measure }
import ../rules/phrases
import ../studio
import ../transport

const gridline_positions = [1, 20, 40, 60, 80]

// The drawing has room above No. 1 for the number on a column.
const headroom = 14
const height = top_level + headroom

pub view Chart() {
  <div class="chart">
    for position in gridline_positions {
      <div class="gridline" style.bottom="{percent_high(top_level + 1 - position)}%">
        <span>"No. {position}"</span>
      </div>
    }
    <div class="weeks">
      for week, section in studio.track.sections key week {
        <Column section={section} is_peak={week == studio.track.peak}/>
      }
    </div>
    <Wish/>
  </div>
}

// A line that's being drawn.
data Stroke { last: Spot, leftmost: Point }

// The curve, which can be drawn over. The song then plays from the first week that was touched.
view Wish() {
  var grip = Grip<Stroke>()

  fn press(event: PointerEvent) {
    spot = spot_under(event)
    if drags.begin(edit @grip, event, Stroke { last: spot, leftmost: spot.point }) { move(event) }
  }

  fn move(event: PointerEvent) {
    stroke = @grip.held_by(event) else return
    spot = spot_under(event)
    studio.drag(song => song.curve.draw(stroke.last, spot))
    @grip.update(Stroke { last: spot, leftmost: min(stroke.leftmost, spot.point) })
  }

  fn lift(event: PointerEvent) {
    stroke = drags.finish(@grip.release(event)) else return
    transport.play_from(phrases.under(studio.song, stroke.leftmost))
  }

  <svg
    id="curve"
    viewBox="0 {-headroom} {points} {height}"
    preserveAspectRatio="none"
    role="img"
    aria-label="The excitement that you wish for"
    on.pointerdown={press(event)}
    on.pointermove={move(event)}
    on.pointerup={lift(event)}
    on.pointercancel={drags.cancel(@grip.release(event))}
  >
    corners = outline(studio.song.curve)
    <polyline class="halo" points={corners}/>
    <polyline class="wish" points={corners}/>
  </svg>
}

fn spot_under(event: PointerEvent) -> Spot {
  Spot {
    point: (event.x / event.width * F64(points)).round().to_int_clamped(0, points - 1),
    level: ((1.0 - event.y / event.height) * F64(height)).round().to_int_clamped(1, top_level),
  }
}

// A week's measured energy, with a band for each loop's share of it.
view Column(section: Section, is_peak: Bool) {
  <div class="week" class.peak={is_peak} style.flex-grow={section.phrase.bars}>
    <div class="energy" style.height="{percent_high(section.level)}%">
      <b class="position">
        if section.level == 0 { "–" } else { "{chart_position(section.level)}" }
      </b>
      for part in studio.song.loops {
        if section.mix.has(part.slot) {
          <i
            class="role-{part.role().name}"
            class.is-crowned={studio.song.crowned == part.slot}
            style.flex-grow={measure(part, studio.song.home_key).energy}
          ></i>
        }
      }
    </div>
  </div>
}

fn percent_high(level: Int) -> F64 { (F64(level) * 100.0 / F64(height)).round_to(2) }

pub fn outline(wish: Curve) -> Text {
  corners = List.filled_by(
    points + 1,
    x => "{x},{(F64(top_level) - smoothed(wish, min(x, points - 1))).to_fixed(1)}",
  )
  corners.join(" ")
}

// Levels are whole numbers, so a gentle slope would look like stairs. This moves a point toward
// its neighbors, by half a level at most.
fn smoothed(wish: Curve, point: Int) -> F64 {
  nearby = wish.levels[max(0, point - 3)..min(points, point + 4)]
  exact = F64(wish.levels[point])
  (F64(nearby.sum(level => Int(level))) / F64(nearby.size)).clamp(exact - 0.5, exact + 0.5)
}
