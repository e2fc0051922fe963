// The grid that a loop's notes are written on, by pointer or by keyboard.
import browser
import icons { Icon }
import ../drags { Grip }
import ../rules/guide
import ../rules/loops { Loop, steps_per_bar, steps_per_beat }
import ../rules/strikes { Strike, sounds_of }
import ../speaker
import ../studio
import ../transport

data Cell { row: Size = 0, step: Size = 0 }

// `before` is the loop as it was when the pointer went down on `from`.
data Brush { before: Loop, from: Cell }

pub view Grid(part: Loop, note_length: Size) {
  var grip = Grip<Brush>()
  var last_cursor = Cell {}
  live cursor = nearest_cell(part, @last_cursor.row, @last_cursor.step)

  fn press(event: PointerEvent) {
    from = cell_under(part, event)
    if not drags.begin(edit @grip, event, Brush { before: part, from }) { return }
    @last_cursor = from
    if not event.touch { preview(part, from) }
    move(event)
  }

  // Each move brushes the loop as it was before the drag, so going back takes notes away again.
  fn move(event: PointerEvent) {
    brush = @grip.held_by(event) else return
    if brush.before.bars != part.bars { return }
    to = cell_under(brush.before, event)
    notes = brush.before.brushed(brush.from.row, brush.from.step, to.step, note_length).notes
    studio.drag(song => song.put(Loop { ..part, notes }))
  }

  fn press_key(event: KeyEvent) {
    (row, step) = (@cursor.row, @cursor.step)
    match event.key {
      "ArrowUp" => @last_cursor = nearest_cell(part, row + 1, step)
      "ArrowDown" => @last_cursor = nearest_cell(part, row - 1, step)
      "ArrowRight" if event.shift => stretch(1)
      "ArrowLeft" if event.shift => stretch(-1)
      "ArrowRight" => @last_cursor = nearest_cell(part, row, step + 1)
      "ArrowLeft" => @last_cursor = nearest_cell(part, row, step - 1)
      "Enter" => {
        preview(part, @cursor)
        studio.change(song => song.put(part.brushed(row, step, step, note_length)))
      }
      else => return
    }

    event.prevent_default()
    Window.scroll_into_view("grid-cursor")
  }

  // The cursor goes to the note's start, so that a note that shrinks stays under it.
  fn stretch(change: Int) {
    note = part.note_at(@cursor.row, @cursor.step) else return
    @last_cursor = Cell { row: note.row, step: note.step }
    studio.change(song => song.put(part.stretched(note, change)))
  }

  <div id="grid-frame" class="grid of-{part.bars}" class.roomy={part.role().rows < 10}>
    <ol aria-hidden="true">
      for row in reverse 0..part.role().rows { <li>{row_name(part, row)}</li> }
    </ol>
    <div class="bars" style.min-width="{part.steps()}em">
      <svg
        id="grid"
        viewBox="0 0 {part.steps()} {part.role().rows}"
        preserveAspectRatio="none"
        tabindex="0"
        role="application"
        aria-label="Notes. The arrows move, Enter adds or removes a note, and Shift with Left or Right sets its length."
        on.pointerdown={press(event)}
        on.pointermove={move(event)}
        on.pointerup={_ = drags.finish(@grip.release(event))}
        on.pointercancel={drags.cancel(@grip.release(event))}
        on.keydown={press_key(event)}
      >
        top_row = part.role().rows - 1
        <GridLines steps={part.steps()} rows={part.role().rows}/>
        for index, tone in guide.chord_tones(studio.song, part) key index {
          <rect class="guide" x={tone.step} y={top_row - tone.row} width={tone.length} height="1"/>
        }
        for index, note in part.notes key index {
          <rect class="note" x={note.step} y={top_row - note.row} width={note.length} height="1"/>
        }
        <rect
          id="grid-cursor"
          class="cursor"
          x={@cursor.step}
          y={top_row - @cursor.row}
          width="1"
          height="1"
        />
        <Needle part={part}/>
      </svg>
      <ScrollStrip bars={part.bars}/>
    </div>
    <p id="cursor" class="sr-only" aria-live="polite">{describe(part, @cursor)}</p>
  </div>
}

// A finger that moves along the notes writes them, so this is where it scrolls a wide grid. That
// isn't left to the browser, which takes a swipe for Back once there's no more to scroll.
view ScrollStrip(bars: Int) {
  // It remembers how far along the strip it was taken.
  var grip = Grip<F64>()

  fn move(event: PointerEvent) {
    x = @grip.held_by(event) else return
    document.element("div#grid-frame").scroll_by(left: x - event.x)
  }

  <div
    class="scroll-strip"
    aria-hidden="true"
    on.pointerdown={_ = @grip.take_hold(event, event.x)}
    on.pointermove={move(event)}
    on.pointerup={@grip = Grip()}
    on.pointercancel={@grip = Grip()}
  >
    for bar in 1..=bars {
      <span>"Bar {bar}"<Icon name={icons.move_horizontal}/>"Drag here to scroll"</span>
    }
  </div>
}

view Needle(part: Loop) {
  if transport.position_in(part) is some(x) {
    <line id="needle" x1={x} x2={x} y2={part.role().rows}/>
  }
}

view GridLines(steps: Int, rows: Int) {
  for x in 0..steps by 2 * steps_per_beat {
    <rect class="beat" x={x} width={steps_per_beat} height={rows}/>
  }
  for y in 0..=rows { <line x2={steps} y1={y} y2={y}/> }
  for x in 0..=steps {
    <line class.barline={x % steps_per_bar == 0} x1={x} x2={x} y2={rows}/>
  }
}

fn nearest_cell(part: Loop, row: Int, step: Int) -> Cell {
  Cell { row: row.clamp(0, part.role().rows - 1), step: step.clamp(0, part.steps() - 1) }
}

fn cell_under(part: Loop, event: PointerEvent) -> Cell {
  row = (1.0 - event.y / event.height) * F64(part.role().rows)
  step = event.x / event.width * F64(part.steps())
  nearest_cell(part, row.to_int_clamped(), step.to_int_clamped())
}

fn row_name(part: Loop, row: Size) -> Text {
  part.role().row_name(row, part.octave, studio.song.home_key)
}

fn describe(part: Loop, cell: Cell) -> Text {
  content = if part.note_at(cell.row, cell.step) is none { "empty" } else { "a note" }
  "{row_name(part, cell.row)}, bar {cell.step / steps_per_bar + 1}, step {cell.step % steps_per_bar + 1}: {content}"
}

// A new note is sounded, but never over the song, where its loop may have no right to be heard.
fn preview(part: Loop, cell: Cell) {
  if transport.is_playing or part.note_at(cell.row, cell.step) is not none { return }
  for sound in sounds_of(part, cell.row, studio.song.home_key) {
    speaker.send(:strike(Strike { sound, step: 0, length: 3 }))
  }
}
